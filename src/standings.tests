import random
import ./helpers { whole }
import ./lattice { Dimension }
import ./merit { Bracket, fineness }
import ./samples

// In dimension 2, a multiplier a near 2^40 and its negative have a shortest squared length of
// a^2 + 1. So each level is better than the one before by a quarter of the sieve's tolerance.
type Level = Int where 0 <= it <= 40

data Candidate { level: Level, is_negated: Bool }

fn Candidate.multiplier(self, modulus: Integer) -> Integer {
  small = whole((1 << 40) + 32 * @level)
  if @is_negated { modulus.sub(small) } else { small }
}

// How far the sieve's rounded merit is off, in tolerances.
type Error = Int where -1 <= it <= 1

type Step = screened(Candidate, Error) | graded(Candidate) | trim

fn squared_merit(candidate: Candidate, criteria: Criteria) -> F64 {
  graded(candidate, criteria).worst.rounded().powi(2)
}

fn graded(candidate: Candidate, criteria: Criteria) -> Accepted {
  :accepted(accepted) = criteria.grade(candidate.multiplier(criteria.modulus)) else {
    panic("rejected")
  }

  accepted
}

fn best_of(candidates: [Candidate], count: Size) -> List<Candidate> {
  copy candidates.sorted_by(one => (-one.level, one.is_negated)).first_items(count)
}

fn expect_best(steps: [Step], top: Size) {
  criteria = Criteria(whole(1).shl(128), 2)
  var standings = Standings(2), all = List<Candidate>()
  for step in steps {
    var later = Standings(2)
    match step {
      :screened(candidate, error) => {
        limbs = candidate.multiplier(criteria.modulus).magnitude.low_limbs(2)
        rounded = squared_merit(candidate, criteria) * (1.0 + F64(error) * tolerance)
        later.add_screened(limbs, [rounded])
        all.push(candidate)
      }
      :graded(candidate) => {
        later.add_graded(graded(candidate, criteria))
        all.push(candidate)
      }
      :trim => if standings.size() >= top {
        floor = standings.trim(top, criteria)
        last = squared_merit(best_of(all, top)[top - 1], criteria)
        expect standings.size() == top and last * (1.0 - 1e-8) < floor < last
      }
    }

    standings.append(later)
  }

  listing = standings.into_listing(min(top, all.size), criteria)
  expect List.filled_by(listing.size(), at => listing.entrant(at).evidence(criteria).multiplier)
    == best_of(all, top).map(candidate => candidate.multiplier(criteria.modulus))
}

type Top = Int where 1 <= it <= 12

test "the best are kept in their exact order, whichever way the sieve's merits are off" (
  steps: List<Step>,
  top: Top,
) {
  expect_best(steps, top)
}

test "a worse candidate that's rounded up stays behind a better one that's rounded down" {
  worse = Candidate { level: 0, is_negated: false }
  better = Candidate { level: each(1..=12), is_negated: each(false, true) }
  (first, second) = each(
    (Step.screened(worse, 1), Step.screened(better, -1)),
    (Step.screened(worse, 1), Step.graded(better)),
    (Step.graded(worse), Step.screened(better, -1)),
  )

  expect_best([first, second, :trim], each(1, 2))
}

// The claims about the order only hold if this does. A merit can be far below the smallest float.
test "a graded candidate's rounded merit is well within its allowed error" (
  dimension: Dimension,
  seed: u32,
  size: u8,
  is_lopsided: Bool,
) {
  var rng = random.new(seed)
  bits = 8 + Int(size) * Int(size) / 8
  modulus = samples.below(edit rng, bits).add(whole(1).shl(bits))
  most = 2 * bits / dimension
  length = samples.below(edit rng, if is_lopsided { rng.below(most) } else { most }).add_int(1)

  var standings = Standings(1)
  standings.add_graded(Accepted {
    multiplier: whole(0),
    vectors: [],
    worst: Merit(dimension, length, modulus),
  })

  (steps, error) = (Int(~standings.graded_keys[0]), merit_error_steps(Criteria(modulus, 2)) / 16)
  low = floats.in_grains(F64.from_bits(u64(max(steps - error, 0))))
  high = floats.in_grains(F64.from_bits(u64(steps + error)))

  bracket = Bracket(dimension, modulus)
  exact = length.mul_int(fineness).mul(floats.one_in_grains())
  expect low.mul(bracket.high).compare(exact) <= 0 and exact.compare(high.mul(bracket.low)) <= 0
}
