import random
import ./batch_search { tolerance }
import ./floats
import ./grading { Criteria }
import ./helpers { Percent, as_good_as, percent, stops, whole }
import ./lattice { Dimension }
import ./merit { Fraction }
import ./samples { Sample, Shape }

// Compares the sieve with exact grading, and returns how many it handed back.
fn expect_exact_verdicts(
  multipliers: [Integer],
  modulus: Integer,
  threshold: Percent,
  last: Dimension,
) -> Int {
  expect_verdicts_of(Criteria(modulus, last).with_threshold(percent(threshold)), multipliers)
}

// The same, where the threshold is the merit of `named`.
fn expect_verdicts_at_merit(
  multipliers: [Integer],
  modulus: Integer,
  named: Integer,
  last: Dimension,
) -> Int {
  expect_verdicts_of(as_good_as(named, modulus, last), multipliers)
}

fn expect_verdicts_of(criteria: Criteria, multipliers: [Integer]) -> Int {
  plan = Plan.of(criteria.modulus, criteria.last_dimension) else panic("too large")
  var sieve = Sieve(plan, criteria.scale, criteria.threshold)
  for multiplier in multipliers { sieve.enter(multiplier.magnitude) }
  screened = sieve.finish()

  var unsettled = copy screened.unsettled, rejected_in = [0; 9], at = 0
  for multiplier in multipliers {
    if unsettled.find(multiplier) is some(found) {
      _ = unsettled.remove(found)
      continue
    }

    match criteria.grade(multiplier) {
      :rejected(rejected) => rejected_in[rejected.vector.dimension()] += 1
      :accepted(accepted) => {
        limbs = screened.multipliers[at * plan.limb_count..][..plan.limb_count]
        expect Nat.from_limbs(limbs) == multiplier.magnitude
        expect (screened.merits[at] / accepted.worst.rounded().powi(2)).is_near(
          1.0,
          tolerance / 16.0,
        )
        at += 1
      }
    }
  }

  expect unsettled.is_empty()
    and at == screened.merits.size
    and rejected_in == screened.below_bar_in
  screened.unsettled.size
}

test "the sieve settles nearly all random multipliers, as exact grading would" {
  bits = each(31, 64, 127, 128, 256)
  modulus = whole(1).shl(bits).sub_int(bits % 2)
  var rng = random.new(2)
  multipliers = List.filled_by(150, _ => samples.below(edit rng, bits))
  expect expect_exact_verdicts(multipliers, modulus, each(0, 50), 8) <= 2
}

test "whatever the sieve settles of lopsided lattices is right" (
  sample: Sample,
  threshold: Percent,
  has_threshold: Bool,
  last: Dimension,
) {
  modulus = sample.trial().modulus
  multipliers = Shape.all.map(shape => Sample { ..sample, shape }.trial().multiplier)
  has_sieve = modulus.compare(whole(1).shl(256)) <= 0
  expect (Plan.of(modulus, last) is not none) == has_sieve
  if has_sieve {
    _ = expect_exact_verdicts(multipliers, modulus, if has_threshold { threshold } else { 0 }, last)
  }
}

test "whatever the sieve settles for a small modulus is right" {
  modulus = each(2, 3, 4, 7, 16, 101, 256)
  multipliers = List.filled_by(modulus + 3, whole)
  _ = expect_exact_verdicts(multipliers, whole(modulus), each(0, 50, 75, 100), 8)
}

// Modulo 7200, a squared length of 30 in dimension 4 has a merit of exactly 1/2.
test "the sieve hands back a merit that equals the threshold" {
  expect expect_exact_verdicts(List.filled_by(3600, whole), whole(7200), 50, 4) > 0
}

fn bar_with_square(square: F64) -> Bar {
  Bar.of_square(Fraction {
    numerator: floats.in_grains(square),
    denominator: floats.one_in_grains(),
  })
}

// The sieve's floats can be off by `tolerance`, so it mustn't take a side on anything closer.
test "the sieve hands back a merit within the tolerance of its bar, in any dimension or direction" {
  (bits, last) = (each(40, 128, 256), each(2..=8))
  modulus = whole(1).shl(bits).sub_int(each(0, 189))
  plan = Plan.of(modulus, last) else panic("too large")
  criteria = Criteria(modulus, last)
  var rng = random.new(last)
  for _ in 0..3 {
    multiplier = samples.below(edit rng, bits)
    :accepted(accepted) = criteria.grade(multiplier) else panic("rejected")
    for offset in [-1.0, -0.01, 0.0, 0.01, 1.0] {
      bar = bar_with_square(accepted.worst.rounded().powi(2) * (1.0 + offset * tolerance))
      var sieve = Sieve(plan, criteria.scale, bar)
      for _ in 0..lane_count { sieve.enter(multiplier.magnitude) }
      expect sieve.finish() == Screened { unsettled: List.filled(lane_count, multiplier) }
    }
  }
}

// A lopsided lattice misses any ordinary threshold, so a wrong rejection only shows at its own
// merit.
test "the sieve never takes the wrong side of a bar that's near a lopsided lattice's merit" (
  sample: Sample,
  last: Dimension,
  closeness: u8,
) {
  trial = sample.trial()
  plan = Plan.of(trial.modulus, last) else return
  criteria = Criteria(trial.modulus, last)
  :accepted(accepted) = criteria.grade(trial.multiplier) else panic("rejected")
  for side in [-1.0, 1.0] {
    factor = 1.0 + side.ldexp(-1 - Int(closeness % 40))
    bar = bar_with_square(accepted.worst.rounded().powi(2) * factor)
    var sieve = Sieve(plan, criteria.scale, bar)
    for _ in 0..lane_count { sieve.enter(trial.multiplier.magnitude) }
    screened = sieve.finish()
    if side < 0.0 {
      expect screened.below_bar_in.sum() == 0
    } else {
      expect screened.merits.is_empty()
    }
  }
}

test "the sieve stops if the cascade loses a candidate" {
  (modulus, is_lost) = (whole(1009), each(false, true))
  plan = Plan.of(modulus, 3) else panic("too large")
  is_stopped = stops(() => {
    var sieve = Sieve(plan, Scale(modulus, 3), percent(50))
    for multiplier in 0..70 { sieve.enter(whole(multiplier).magnitude) }
    if is_lost { sieve.cascade.first_batch().clear() }
    _ = sieve.finish()
  })

  expect is_stopped == is_lost
}

test "a modulus that's too large has no plan" {
  expect Plan.of(whole(1).shl(256).add_int(1), 8) is none
}

test "at a multiplier's merit, the sieve settles nearly all random ones, as exact grading would" {
  bits = each(64, 127, 256)
  modulus = whole(1).shl(bits).sub_int(bits % 2)
  var rng = random.new(3)
  multipliers = List.filled_by(150, _ => samples.below(edit rng, bits))
  expect expect_verdicts_at_merit(multipliers, modulus, each(whole(1), multipliers[0]), 8) <= 2
}

// The named multiplier is one of those that are screened, so there's always a tie.
test "whatever the sieve settles at a lopsided lattice's merit is right" (
  sample: Sample,
  last: Dimension,
) {
  trial = sample.trial()
  if Plan.of(trial.modulus, last) is none { return }

  multipliers = Shape.all.map(shape => Sample { ..sample, shape }.trial().multiplier)
  _ = expect_verdicts_at_merit(multipliers, trial.modulus, trial.multiplier, last)
}

test "whatever the sieve settles at each merit of a small modulus is right" {
  modulus = each(2, 3, 16, 61, 64)
  multipliers = List.filled_by(modulus, whole)
  for named in multipliers[..=modulus / 2] {
    _ = expect_verdicts_at_merit(multipliers, whole(modulus), named, 8)
  }
}
