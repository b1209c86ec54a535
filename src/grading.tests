import ./helpers { Percent, as_good_as, percent, whole }
import ./merit { Fraction }
import ./plain
import ./samples { Sample }

test "RANDU passes in two dimensions, and is rejected in the third" {
  expect Criteria(whole(1 << 31), 2).with_threshold(percent(90)).grade(whole(65539)) is :accepted(_)

  :rejected(rejected) = Criteria(whole(1 << 31), 8)
      .with_threshold(percent(90))
      .grade(whole(65539)) else {
    panic("accepted")
  }

  expect rejected.vector.coordinates == [whole(9), whole(-6), whole(1)]
}

// Modulo 7200, a squared length of 30 in dimension 4 has a merit of exactly 1/2.
test "a multiplier whose worst merit equals the threshold is accepted" {
  modulus = whole(7200)
  just_above = Bar.of_fraction(Fraction {
    numerator: whole(1).shl(199).add_int(1),
    denominator: whole(1).shl(200),
  })

  var ties = 0
  for multiplier in 0..3600 {
    lengths = plain.shortest_squared_lengths(whole(multiplier), modulus, 4)
    others = min(plain.merit(lengths[0], 2, modulus), plain.merit(lengths[1], 3, modulus))
    if others > 0.51 and lengths[2] == whole(30) {
      ties += 1
      expect Criteria(modulus, 4).with_threshold(percent(50)).grade(whole(multiplier))
        is :accepted(_)
      expect Criteria(modulus, 4).with_threshold(just_above).grade(whole(multiplier))
        is :rejected(_)
    }
  }

  expect ties > 0
}

test "stopping early gives the verdict that testing every dimension would" (
  sample: Sample,
  threshold: Percent,
  last: Dimension,
) {
  trial = sample.trial()
  lengths = plain.shortest_squared_lengths(trial.multiplier, trial.modulus, last)
  merits = List.filled_by(last - 1, at => plain.merit(lengths[at], at + 2, trial.modulus))

  // A merit within rounding of the threshold could be on either side, as far as floats can tell.
  low = F64(threshold) / 100.0 * (1.0 - 1e-12)
  high = F64(threshold) / 100.0 * (1.0 + 1e-12)
  match Criteria(trial.modulus, last).with_threshold(percent(threshold)).grade(trial.multiplier) {
    :accepted(accepted) => {
      least = merits.min() else panic("no dimensions")
      expect least >= low
      expect accepted.vectors.map(vector => vector.squared_length) == lengths
      expect (merits[accepted.worst.dimension - 2] / least).is_near(1.0, 1e-12)
      expect (accepted.worst.rounded() / least).is_near(1.0, 1e-12)
    }
    :rejected(rejected) => {
      at = rejected.vector.dimension() - 2
      expect rejected.vector.squared_length == lengths[at]
      expect merits[at] < high and merits[..at].all(merit => merit >= low)
    }
  }
}

test "confirming a multiplier gives what grading it did" (sample: Sample, last: Dimension) {
  trial = sample.trial()
  criteria = Criteria(trial.modulus, last)
  expect criteria.grade(trial.multiplier) == :accepted(criteria.confirm(trial.multiplier))
}

test "a named multiplier meets its own threshold, and so does its negative" (
  sample: Sample,
  last: Dimension,
) {
  samples.Trial { multiplier, modulus } = sample.trial()
  criteria = as_good_as(multiplier, modulus, last)
  named = Criteria(modulus, last).benchmark(multiplier).graded
  expect Criteria(modulus, last).grade(multiplier) == :accepted(named)
  expect criteria.grade(multiplier) == :accepted(named)
  expect criteria.grade(multiplier.mul(modulus.sub_int(1))) is :accepted(_)
}

test "a named multiplier meets its own threshold at a modulus that's too large to confirm" {
  (multiplier, modulus) = (whole(3).pow(700), max_confirmed_modulus.add_int(each(0, 1)))
  expect as_good_as(multiplier, modulus, 4).grade(multiplier) is :accepted(_)
}

// Modulo 64, a squared length in dimension 4 has the merit of half that length in dimension 8, so
// there are ties between dimensions too. At this size, merits that are within 1e-9 are equal.
test "a multiplier is accepted just if it's at least as good as the named one" {
  (modulus, last) = (whole(each(64, 61)), each(3, 8))
  merits = List.filled_by(64, multiplier => {
    lengths = plain.shortest_squared_lengths(whole(multiplier), modulus, last)
    List.filled_by(last - 1, at => plain.merit(lengths[at], at + 2, modulus))
  })

  for named in 0..64 {
    criteria = as_good_as(whole(named), modulus, last)
    least = (merits[named].min() else panic("no dimensions")) - 1e-9
    for multiplier in 0..64 {
      missed_at = merits[multiplier].find_where(merit => merit < least)
      match criteria.grade(whole(multiplier)) {
        :accepted(_) => expect missed_at is none
        :rejected(rejected) => expect missed_at == rejected.vector.dimension() - 2
      }
    }
  }
}

// With x = 2^200, the multipliers x and x + 1 have the shortest vectors (x, -1) and (x + 1, -1).
test "a multiplier that's worse than the named one by less than a float can show is rejected" {
  (worse, modulus) = (whole(1).shl(200), whole(1).shl(402).add(whole(1).shl(199)))
  better = worse.add_int(1)
  expect as_good_as(better, modulus, 2).grade(worse) is :rejected(_)
  expect as_good_as(worse, modulus, 2).grade(better) is :accepted(_)
}

// README.md promises these.
test "the first ten places are confirmed, for a modulus up to 2^1024" {
  limit = whole(1).shl(1024)
  expect needs_confirming(each(1, 10), each(whole(2), limit))
  expect not needs_confirming(11, whole(2)) and not needs_confirming(1, limit.add_int(1))
}
