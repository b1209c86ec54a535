import ./lattice { Dimension }
import ./merit { Fraction }
import ./plain

fn whole(n: Int) -> Integer { Integer.from_int(n) }

fn rank(
  multipliers: [u8],
  modulus: Int,
  last: Dimension,
  keep: Keep,
  batch_size: Limit,
) -> Ranking {
  // At these sizes, no merit is within rounding of this threshold.
  threshold = Fraction { numerator: whole(4321), denominator: whole(10_000) }
  var contest = Contest(Criteria(whole(modulus), threshold, last), keep, batch_size)
  for multiplier in multipliers { contest.enter(whole(multiplier)) }
  contest.finish()
}

// Returns the merits in billionths, so that equal ones are equal whatever the rounding.
fn plain_merits(multiplier: u8, modulus: Int, last: Dimension) -> List<Int> {
  lengths = plain.shortest_squared_lengths(whole(multiplier), whole(modulus), last)
  List.filled_by(last - 1, at => {
    (plain.merit(lengths[at], at + 2, whole(modulus)) * 1e9).round().to_int() else panic("no merit")
  })
}

type Few = Int where 1 <= it <= 5

fn expect_plain_ranking(
  multipliers: [u8],
  modulus: Int,
  last: Dimension,
  keep: Keep,
  batch: Limit,
) {
  var passed = List<(Int, u8)>(), failed = List<Integer>(), failed_in = [0; 9]
  for multiplier in multipliers {
    merits = plain_merits(multiplier, modulus, last)
    if merits.find_where(merit => merit < 432_100_000) is some(at) {
      failed.push(whole(multiplier))
      failed_in[at + 2] += 1
    } else {
      passed.push((-(merits.min() else panic("no dimensions")), multiplier))
    }
  }

  passed.sort()
  shown = passed.first_items(keep.top else passed.size)
  ranking = rank(multipliers, modulus, last, keep, batch)
  expect ranking.best.map(accepted => accepted.multiplier) == shown.map(entry => whole(entry.1))
  expect ranking.rejections.map(rejected => rejected.multiplier)
    == if keep.rejections { failed } else { [] }
  expect ranking.accepted_count == passed.size and ranking.rejected_in == failed_in
  expect ranking.candidate_count() == multipliers.size
}

test "the ranking is that of sorting by the plain version's worst merit" (
  multipliers: List<u8>,
  modulus: u8,
  last: Dimension,
  top: Few?,
  rejections: Bool,
  batch_size: Few,
) {
  keep = Keep { top: if top is some(count) { count } else { none }, rejections }
  expect_plain_ranking(multipliers, Int(modulus) + 2, last, keep, batch_size)
}

// A multiplier ties with its inverse and its negative, so these are full of ties.
test "every multiplier of a modulus is ranked the same in either order" {
  ascending = List.filled_by(251, n => u8(n))
  multipliers = each(ascending, ascending.reversed())
  expect_plain_ranking(multipliers, 251, each(3, 8), each(Keep {}, Keep { top: 6 }), 5)
}

test "parts that drop all but their own best lose none of the best overall" {
  multipliers = List.filled_by(1500, n => u8(n * 37 % 251))
  expect_plain_ranking(multipliers, 251, 3, Keep { top: 2, rejections: true }, 1000)
}
