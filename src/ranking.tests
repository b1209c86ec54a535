import random
import ./helpers { fraction, nat, percent, whole }
import ./lattice { Dimension }
import ./plain
import ./samples

// At these sizes, no merit is within rounding of the threshold that isn't 0.
table Threshold | billionths: Int {
  zero          | 0
  middling      | 432_100_000
}

// Each round of two parts starts from the floor that the rounds before it reached.
fn rank(contest: Contest, multipliers: [Integer], part_size: Limit) -> Ranking {
  var tally = contest.new_tally()
  for round in multipliers.chunks(2 * part_size) { contest.enter_all(edit tally, round, part_size) }
  contest.finish(tally)
}

fn listed_in(ranking: Ranking, criteria: Criteria) -> List<Integer> {
  List.filled_by(ranking.best.size(), at => ranking.best.entrant(at).evidence(criteria).multiplier)
}

// Returns the merits in billionths, so that equal ones are equal whatever the rounding.
fn plain_merits(multiplier: u8, modulus: Int, last: Dimension) -> List<Int> {
  lengths = plain.shortest_squared_lengths(whole(multiplier), whole(modulus), last)
  List.filled_by(last - 1, at => {
    (plain.merit(lengths[at], at + 2, whole(modulus)) * 1e9).round().to_int() else panic("no merit")
  })
}

fn multiplier_of(rejection: Rejection) -> Integer {
  match rejection {
    :unfit(unfit) => unfit.multiplier
    :below_threshold(rejected) => rejected.multiplier
  }
}

type Few = Int where 1 <= it <= 5

fn expect_plain_ranking(
  multipliers: [u8],
  modulus: Int,
  last: Dimension,
  keep: Keep,
  threshold: Threshold,
  part_size: Limit,
) {
  var passed = List<(Int, u8)>(), failed = List<Integer>(), failed_in = [0; 9]
  for multiplier in multipliers {
    merits = plain_merits(multiplier, modulus, last)
    if merits.find_where(merit => merit < threshold.billionths) is some(at) {
      failed.push(whole(multiplier))
      failed_in[at + 2] += 1
    } else {
      passed.push((-(merits.min() else panic("no dimensions")), multiplier))
    }
  }

  passed.sort()
  shown = passed.first_items(keep.top else passed.size)
  bar = Bar.of_fraction(fraction(threshold.billionths, 1_000_000_000))
  criteria = Criteria(whole(modulus), last).with_threshold(bar)
  ranking = rank(Contest(criteria, keep), multipliers.map(a => whole(a)), part_size)
  expect listed_in(ranking, criteria) == shown.map(entry => whole(entry.1))
  expect ranking.rejections.map(multiplier_of) == if keep.rejections { failed } else { [] }
  expect ranking.counts == Counts { accepted: passed.size, rejected_in: failed_in }
  expect ranking.counts.candidates() == multipliers.size
}

test "the ranking is that of sorting by the plain version's worst merit" (
  multipliers: List<u8>,
  modulus: u8,
  last: Dimension,
  top: Few?,
  rejections: Bool,
  threshold: Threshold,
  part_size: Few,
  is_screened: Bool,
) {
  keep = Keep { top: if top is some(count) { count } else { none }, rejections }
  expect_plain_ranking(
    multipliers,
    Int(modulus) + 2,
    last,
    keep,
    threshold,
    part_size + if is_screened { least_batch } else { 0 },
  )
}

// A multiplier ties with its inverse and its negative, so these are full of ties.
test "every multiplier of a modulus is ranked the same in either order" {
  ascending = List.filled_by(251, n => u8(n))
  multipliers = each(ascending, ascending.reversed())
  keep = each(Keep {}, Keep { top: 6 })
  expect_plain_ranking(multipliers, 251, each(3, 8), keep, each(Threshold.all), each(5, 15))
}

test "parts that drop all but their own best lose none of the best overall" {
  multipliers = List.filled_by(1500, n => u8(n * 37 % 251))
  keep = Keep { top: 2, rejections: each(true, false) }
  expect_plain_ranking(multipliers, 251, 3, keep, each(Threshold.all), 100)
}

// A multiplier ties with its negative, and wins if it's the smaller. Here it arrives later, when
// the sieve is dropping whatever is below the merit that they share.
test "a candidate that only just makes the top isn't dropped" {
  (bits, last, top) = (each(64, 127, 256), each(2, 5, 8), each(1, 3))
  modulus = whole(1).shl(bits).sub_int(bits % 2)
  var rng = random.new(bits + last)
  winners = List.filled_by(24, _ => samples.below(edit rng, bits - 1))
  criteria = Criteria(modulus, last)
  rounds = [winners.map(winner => modulus.sub(winner)), winners]

  var listed = List<List<Integer>>()
  for is_exact in [true, false] {
    contest = Contest(criteria, Keep { top, rejections: is_exact })
    var tally = contest.new_tally()
    for round in rounds {
      contest.enter_all(edit tally, round, 24)
      expect tally.floor > 0.0
    }

    listed.push(listed_in(contest.finish(tally), criteria))
  }

  expect listed[0].size == top and listed[0] == listed[1] and winners.has(listed[1][0])
}

// The ranking is that of the fit ones alone, with no generator. A multiplier ties with its
// negative, which is often unfit, so those would take places and raise the floor if they were let
// in.
fn expect_only_fit_to_compete(generator: Generator) {
  (top, rejections, threshold) = (each(3, 1000), each(false, true), each(0, 60))
  multipliers = List.filled_by(400, at => whole(at * 37 % 401))
  criteria = Criteria(generator.graded_modulus(), 3).with_threshold(percent(threshold))
  (fit, keep) = (multipliers.filter(a => generator.is_fit(a)), Keep { top, rejections })
  ranking = rank(Contest(criteria, keep, generator), multipliers, 50)
  expected = rank(Contest(criteria, keep), fit, 50)
  expect ranking.counts == Counts { ..expected.counts, unfit: multipliers.size - fit.size }
  expect listed_in(ranking, criteria) == listed_in(expected, criteria)
  expect ranking.counts.accepted > 3 and ranking.counts.unfit > 0

  missed = expected.rejections.map(multiplier_of)
  expect ranking.rejections.map(one => (multiplier_of(one), one is :unfit(_)))
    == multipliers
      .filter(a => rejections and (missed.has(a) or not fit.has(a)))
      .map(a => (a, not fit.has(a)))
}

test "an lcg's unfit multipliers are counted, and change nothing else" {
  expect_only_fit_to_compete(Generator.new_lcg(whole(each(256, 243, 324))))
}

test "at a power of two, an mcg's unfit multipliers are counted, and change nothing else" {
  expect_only_fit_to_compete(Generator.new_binary_mcg(whole(each(256, 1024))) else panic("no mcg"))
}

test "at a prime, an mcg's unfit multipliers are counted, and change nothing else" {
  expect_only_fit_to_compete(Generator.new_prime_mcg(whole(251), [nat(2), nat(5)]))
}

// One that didn't fit would be graded exactly, which takes many times as long.
test "the sieve takes an mcg's multipliers, though they're above the graded modulus" {
  bits = each(3..=256)
  generator = Generator.new_binary_mcg(whole(1).shl(bits)) else panic("no mcg")
  contest = Contest(Criteria(generator.graded_modulus(), 2), Keep {}, generator)
  expect contest.plan is some(plan) and plan.width >= bits
}
