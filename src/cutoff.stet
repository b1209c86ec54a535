// Decides, from a squared length that the sieve measured in floats, whether a merit surely misses a
// threshold or surely meets it.
part proofs/cutoff

import big { Integer }
import ./batch_search { tolerance }
import ./floats { grains, grains_in_one, in_grains, one_in_grains }
import ./lanes { Lanes, all_lanes, has_lane, lane_count, where_less, zeros }
import ./merit { Bracket, Fraction, fineness, squared_merit }
import ./roots { Root, ratio }

// The claims allow a measurement to be off by one part in this many.
const parts = 1 << 32

// A true squared length, which can be of any size.
spec data Length { value: Int }

spec fn Length.is_at_most_about(self, measured: F64) -> Bool {
  0 <= @value and @value * grains_in_one() * (parts - 1) <= grains(measured) * parts
}

spec fn Length.is_at_least_about(self, measured: F64) -> Bool {
  grains(measured) * parts <= @value * grains_in_one() * (parts + 1)
}

// A threshold for one modulus and dimension, as two squared lengths that are a margin either side
// of it.
pub type Cutoff {
  pub readonly too_short: F64,
  long_enough: F64,
  pub readonly bracket: ProofOnly<Bracket>,
  pub readonly squared_threshold: ProofOnly<Fraction>,
}
  claim @long_enough > 0.0
  claim @squared_threshold.numerator.value() >= 0 and @squared_threshold.denominator.value() > 0
  claim grains(@too_short) * parts * (@squared_threshold.denominator.value() * fineness)
    <= @squared_threshold.numerator.value() * grains_in_one() * (parts - 1) * @bracket.low.value()
  claim grains(@long_enough) * parts * (@squared_threshold.denominator.value() * fineness)
    >= @squared_threshold.numerator.value() * grains_in_one() * (parts + 1) * @bracket.high.value()

// `best` is the squared length whose merit is 1, rounded. Floats propose the two lengths, and exact
// arithmetic checks that they leave enough of a margin.
pub fn Cutoff.new(squared_threshold: Fraction, bracket: Bracket, best: F64) -> Cutoff {
  require not squared_threshold.numerator.negative, squared_threshold.denominator.sign() > 0
  claim result.bracket == bracket and result.squared_threshold == squared_threshold

  Fraction { numerator, denominator } = squared_threshold
  length = (numerator.divide_to_float(denominator) else panic("too large")) * best

  // No squared length is below 1, and a tiny threshold's float may have lost its digits.
  too_short = if length < 0.5 { 0.0 } else { length * (1.0 - 2.0 * tolerance) }
  long_enough = if length < 0.5 { 0.75 } else { length * (1.0 + 2.0 * tolerance) }

  (above, below) = (numerator.mul(one_in_grains()), denominator.mul_int(fineness))
  (low, high) =
    (above.mul_int(parts - 1).mul(bracket.low), above.mul_int(parts + 1).mul(bracket.high))
  has_margins = long_enough > 0.0
    and in_grains(too_short).mul_int(parts).mul(below).compare(low) <= 0
    and in_grains(long_enough).mul_int(parts).mul(below).compare(high) >= 0
  if not has_margins { panic("a cutoff is too near its threshold") }

  Cutoff {
    too_short,
    long_enough,
    bracket: proof_only(bracket),
    squared_threshold: proof_only(squared_threshold),
  }
}

spec fn Cutoff.is_missed_by(self, length: Length) -> Bool {
  squared_merit(length.value, @bracket.dimension, @bracket.modulus.value())
    .is_below(@squared_threshold.value())
}

// Returns a bit for each lane that's surely too short.
pub inline fn Cutoff.missed_in(self, measured: Lanes) -> u64 {
  // A row of zeros is no evidence.
  claim every lane in 0..lane_count {
    if has_lane(result, lane) { measured.of[lane] > 0.0 }
  }

  // A vector that's no longer than was measured, give or take the tolerance, misses the threshold.
  claim every lane in 0..lane_count {
    every length: Length {
      if has_lane(result, lane) and length.is_at_most_about(measured.of[lane]) {
        @is_missed_by(length)
      }
    }
  }

  prove every lane in 0..lane_count {
    every length: Length {
      if 0.0 < measured.of[lane] < @too_short and length.is_at_most_about(measured.of[lane]) {
        @is_missed_by(length)
      }
    }
  } by {
    short_misses(self, measured.of[lane], length)
  }

  where_less(zeros(), measured) & where_less(measured, all_lanes(@too_short))
}

// Returns a bit for each lane that's surely long enough.
pub inline fn Cutoff.met_in(self, measured: Lanes) -> u64 {
  // A vector that's no shorter than was measured, give or take the tolerance, meets the threshold.
  claim every lane in 0..lane_count {
    every length: Length {
      if has_lane(result, lane) and length.is_at_least_about(measured.of[lane]) {
        not @is_missed_by(length)
      }
    }
  }

  prove every lane in 0..lane_count {
    every length: Length {
      if @long_enough < measured.of[lane] and length.is_at_least_about(measured.of[lane]) {
        not @is_missed_by(length)
      }
    }
  } by {
    long_meets(self, measured.of[lane], length)
  }

  where_less(all_lanes(@long_enough), measured)
}
