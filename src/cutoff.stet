// Decides, from a squared length that the sieve measured in floats, whether a merit surely misses a
// threshold or surely meets it.
part proofs/cutoff

import big { Integer }
import ./batch_search { tolerance }
import ./floats { grains, grains_in_one, in_grains, one_in_grains }
import ./lanes { Lanes, all_lanes, has_lane, lane_count, where_less, zeros }
import ./lattice { Dimension }
import ./merit { Bracket, Fraction, Merit, Scale, fineness, squared_merit }
import ./roots { Root, ratio }

// The claims allow a measurement to be off by one part in this many.
const parts = 1 << 32

// A true squared length, which can be of any size.
spec data Length { value: Int }

spec fn Length.is_at_most_about(self, measured: F64) -> Bool {
  0 <= @value and @value * grains_in_one() * (parts - 1) <= grains(measured) * parts
}

spec fn Length.is_at_least_about(self, measured: F64) -> Bool {
  grains(measured) * parts <= @value * grains_in_one() * (parts + 1)
}

spec fn Length.can_be_below(self, limit: F64) -> Bool {
  0 <= @value and @value * grains_in_one() * (parts - 1) < grains(limit) * parts
}

spec fn Length.can_be_above(self, limit: F64) -> Bool {
  grains(limit) * parts < @value * grains_in_one() * (parts + 1)
}

// A threshold for one modulus and dimension, as two squared lengths that are a margin either side
// of it.
pub type Cutoff {
  pub readonly too_short: F64,
  long_enough: F64,
  pub readonly bracket: ProofOnly<Bracket>,
  pub readonly squared_threshold: ProofOnly<Root>,
}
  claim @long_enough > 0.0
  claim are_safe(@too_short, @long_enough, @bracket, @squared_threshold)

spec fn Length.misses(self, bracket: Bracket, squared_threshold: Root) -> Bool {
  squared_merit(@value, bracket.dimension, bracket.modulus.value()).is_below(squared_threshold)
}

// Whether every length that can be measured below `too_short` misses the threshold, and none that
// can be measured above `long_enough` does.
spec fn are_safe(
  too_short: F64,
  long_enough: F64,
  bracket: Bracket,
  squared_threshold: Root,
) -> Bool {
  every length: Length {
    (not length.can_be_below(too_short) or length.misses(bracket, squared_threshold))
      and not (length.can_be_above(long_enough) and length.misses(bracket, squared_threshold))
  }
}

// Proposes the two lengths, for a threshold at about this one.
fn margins_around(length: F64) -> (F64, F64) {
  // No squared length is below 1, and a tiny threshold's float may have lost its digits.
  if length < 0.5 { return (0.0, 0.75) }
  (length * (1.0 - 2.0 * tolerance), length * (1.0 + 2.0 * tolerance))
}

// `best` is the squared length whose merit is 1, rounded. Floats propose the two lengths, and exact
// arithmetic checks that they leave enough of a margin.
pub fn Cutoff.new(squared_threshold: Fraction, bracket: Bracket, best: F64) -> Cutoff {
  require not squared_threshold.numerator.negative, squared_threshold.denominator.sign() > 0
  claim result.bracket == bracket and result.squared_threshold == squared_threshold.value()

  Fraction { numerator, denominator } = squared_threshold
  middle = (numerator.divide_to_float(denominator) else panic("too large")) * best
  (too_short, long_enough) = margins_around(middle)

  (above, below) = (numerator.mul(one_in_grains()), denominator.mul_int(fineness))
  (low, high) =
    (above.mul_int(parts - 1).mul(bracket.low), above.mul_int(parts + 1).mul(bracket.high))
  has_margins = long_enough > 0.0
    and in_grains(too_short).mul_int(parts).mul(below).compare(low) <= 0
    and in_grains(long_enough).mul_int(parts).mul(below).compare(high) >= 0
  if not has_margins { panic("a cutoff is too near its threshold") }

  prove every length: Length {
    if length.can_be_below(too_short) { length.misses(bracket, squared_threshold.value()) }
  } by {
    short_misses(too_short, bracket, squared_threshold.value(), length)
  }

  prove every length: Length {
    if length.can_be_above(long_enough) { not length.misses(bracket, squared_threshold.value()) }
  } by {
    long_meets(long_enough, bracket, squared_threshold.value(), length)
  }

  Cutoff {
    too_short,
    long_enough,
    bracket: proof_only(bracket),
    squared_threshold: proof_only(squared_threshold.value()),
  }
}

// As `new`, for a threshold that's a merit of the scale's modulus. The check compares that with the
// merits of the first whole lengths that the cutoff could settle.
pub fn Cutoff.at_merit(threshold: Merit, scale: Scale, dimension: Dimension, best: F64) -> Cutoff {
  require dimension - 2 < scale.brackets.size
  claim result.bracket == scale.brackets[dimension - 2]
  claim result.squared_threshold == threshold.square(scale.modulus.value())

  (too_short, long_enough) = margins_around(threshold.rounded().powi(2) * best)
  (short, long) = (whole_part(too_short, parts - 1), whole_part(long_enough, parts + 1).add_int(1))
  has_margins = long_enough > 0.0
    and (short.sign() <= 0 or Merit(dimension, short, scale.modulus).compare(threshold, scale) < 0)
    and Merit(dimension, long, scale.modulus).compare(threshold, scale) >= 0
  if not has_margins { panic("a cutoff is too near its threshold") }

  spec (bracket, least) = (scale.brackets[dimension - 2], threshold.square(scale.modulus.value()))
  prove every length: Length {
    if length.can_be_below(too_short) { length.misses(bracket, least) }
  } by {
    shorter_misses(length, short.value(), bracket, least)
  }

  prove every length: Length {
    if length.can_be_above(long_enough) { not length.misses(bracket, least) }
  } by {
    merit.longer_is_as_good(long.value(), length.value, dimension, scale.modulus.value(), least)
  }

  Cutoff {
    too_short,
    long_enough,
    bracket: proof_only(scale.brackets[dimension - 2]),
    squared_threshold: proof_only(threshold.square(scale.modulus.value())),
  }
}

// Returns measured * parts / divisor, rounded down.
fn whole_part(measured: F64, divisor: Int) -> Integer {
  require divisor > 0
  claim result.value() == grains(measured) * parts / (grains_in_one() * divisor)

  division = in_grains(measured).mul_int(parts).div_rem_floor(one_in_grains().mul_int(divisor))
  (division else panic("no divisor")).quotient
}

spec fn Cutoff.is_missed_by(self, length: Length) -> Bool {
  length.misses(@bracket, @squared_threshold)
}

// Returns a bit for each lane that's surely too short.
pub inline fn Cutoff.missed_in(self, measured: Lanes) -> u64 {
  // A row of zeros is no evidence.
  claim every lane in 0..lane_count {
    if has_lane(result, lane) { measured.of[lane] > 0.0 }
  }

  // A vector that's no longer than was measured, give or take the tolerance, misses the threshold.
  claim every lane in 0..lane_count {
    every length: Length {
      if has_lane(result, lane) and length.is_at_most_about(measured.of[lane]) {
        @is_missed_by(length)
      }
    }
  }

  prove every lane in 0..lane_count {
    every length: Length {
      if 0.0 < measured.of[lane] < @too_short and length.is_at_most_about(measured.of[lane]) {
        @is_missed_by(length)
      }
    }
  } by {
    floats.keeps_order(measured.of[lane], @too_short)
  }

  where_less(zeros(), measured) & where_less(measured, all_lanes(@too_short))
}

// Returns a bit for each lane that's surely long enough.
pub inline fn Cutoff.met_in(self, measured: Lanes) -> u64 {
  // A vector that's no shorter than was measured, give or take the tolerance, meets the threshold.
  claim every lane in 0..lane_count {
    every length: Length {
      if has_lane(result, lane) and length.is_at_least_about(measured.of[lane]) {
        not @is_missed_by(length)
      }
    }
  }

  prove every lane in 0..lane_count {
    every length: Length {
      if @long_enough < measured.of[lane] and length.is_at_least_about(measured.of[lane]) {
        not @is_missed_by(length)
      }
    }
  } by {
    floats.keeps_order(@long_enough, measured.of[lane])
  }

  where_less(all_lanes(@long_enough), measured)
}
