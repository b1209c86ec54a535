// Decides, from a squared length that the sieve measured in floats, whether a merit surely misses a
// bar or surely meets it.
part proofs/cutoff

import ./bar { Bar }
import ./batch_search { tolerance }
import ./floats { grains, grains_in_one, in_grains, one_in_grains }
import ./lanes { Lanes, all_lanes, has_lane, lane_count, where_less, zeros }
import ./merit { Bracket, fineness, squared_merit }
import ./roots { Root, ratio }

// The claims allow a measurement to be off by one part in this many.
const parts = 1 << 32

// A true squared length, which can be of any size.
spec data Length { value: Int }

spec fn Length.is_at_most_about(self, measured: F64) -> Bool {
  0 <= @value and @value * grains_in_one() * (parts - 1) <= grains(measured) * parts
}

spec fn Length.is_at_least_about(self, measured: F64) -> Bool {
  grains(measured) * parts <= @value * grains_in_one() * (parts + 1)
}

spec fn Length.can_be_below(self, limit: F64) -> Bool {
  0 <= @value and @value * grains_in_one() * (parts - 1) < grains(limit) * parts
}

spec fn Length.can_be_above(self, limit: F64) -> Bool {
  grains(limit) * parts < @value * grains_in_one() * (parts + 1)
}

// A bar for one modulus and dimension, as two squared lengths that are a margin either side
// of it.
pub type Cutoff {
  pub readonly too_short: F64,
  long_enough: F64,
  pub readonly bracket: ProofOnly<Bracket>,
  pub readonly squared_bar: ProofOnly<Root>,
}
  claim @long_enough > 0.0
  claim are_safe(@too_short, @long_enough, @bracket, @squared_bar)

spec fn Length.squared_merit(self, bracket: Bracket) -> Root {
  squared_merit(@value, bracket.dimension, bracket.modulus.value())
}

spec fn Length.misses(self, bracket: Bracket, squared_bar: Root) -> Bool {
  @squared_merit(bracket).is_below(squared_bar)
}

// Whether every length that can be measured below `too_short` misses the bar, and none that
// can be measured above `long_enough` does.
spec fn are_safe(too_short: F64, long_enough: F64, bracket: Bracket, squared_bar: Root) -> Bool {
  every length: Length {
    (not length.can_be_below(too_short) or length.misses(bracket, squared_bar))
      and not (length.can_be_above(long_enough) and length.misses(bracket, squared_bar))
  }
}

// Proposes the two lengths, for a bar at about this one.
fn margins_around(length: F64) -> (F64, F64) {
  // No squared length is below 1, and a tiny bar's float may have lost its digits.
  if length < 0.5 { return (0.0, 0.75) }
  (length * (1.0 - 2.0 * tolerance), length * (1.0 + 2.0 * tolerance))
}

// `best` is the squared length whose merit is 1, rounded. Floats propose the two lengths, and exact
// arithmetic checks that they leave enough of a margin.
pub fn Cutoff.new(bar: Bar, bracket: Bracket, best: F64) -> Cutoff {
  claim result.bracket == bracket and result.squared_bar == bar.square()

  middle = (bar.low.numerator.divide_to_float(bar.low.denominator) else panic("too large")) * best
  (too_short, long_enough) = margins_around(middle)

  low = bar.low.numerator.mul(one_in_grains()).mul_int(parts - 1).mul(bracket.low)
  high = bar.high.numerator.mul(one_in_grains()).mul_int(parts + 1).mul(bracket.high)
  short = in_grains(too_short).mul_int(parts).mul(bar.low.denominator.mul_int(fineness))
  long = in_grains(long_enough).mul_int(parts).mul(bar.high.denominator.mul_int(fineness))
  has_margins = long_enough > 0.0 and short.compare(low) <= 0 and long.compare(high) >= 0
  if not has_margins { panic("a cutoff is too near its threshold") }

  prove every length: Length {
    if length.can_be_below(too_short) { length.misses(bracket, bar.square()) }
  } by {
    short_misses(too_short, bracket, bar.low.value(), length)
    roots.is_transitive(length.squared_merit(bracket), bar.low.value(), bar.square())
  }

  prove every length: Length {
    if length.can_be_above(long_enough) { not length.misses(bracket, bar.square()) }
  } by {
    long_meets(long_enough, bracket, bar.high.value(), length)
    roots.is_transitive(bar.square(), bar.high.value(), length.squared_merit(bracket))
  }

  Cutoff {
    too_short,
    long_enough,
    bracket: proof_only(bracket),
    squared_bar: proof_only(bar.square()),
  }
}

spec fn Cutoff.is_missed_by(self, length: Length) -> Bool { length.misses(@bracket, @squared_bar) }

// Returns a bit for each lane that's surely too short.
pub inline fn Cutoff.missed_in(self, measured: Lanes) -> u64 {
  // A row of zeros is no evidence.
  claim every lane in 0..lane_count {
    if has_lane(result, lane) { measured.of[lane] > 0.0 }
  }

  // A vector that's no longer than was measured, give or take the tolerance, misses the bar.
  claim every lane in 0..lane_count {
    every length: Length {
      if has_lane(result, lane) and length.is_at_most_about(measured.of[lane]) {
        @is_missed_by(length)
      }
    }
  }

  prove every lane in 0..lane_count {
    every length: Length {
      if 0.0 < measured.of[lane] < @too_short and length.is_at_most_about(measured.of[lane]) {
        @is_missed_by(length)
      }
    }
  } by {
    floats.keeps_order(measured.of[lane], @too_short)
  }

  where_less(zeros(), measured) & where_less(measured, all_lanes(@too_short))
}

// Returns a bit for each lane that's surely long enough.
pub inline fn Cutoff.met_in(self, measured: Lanes) -> u64 {
  // A vector that's no shorter than was measured, give or take the tolerance, meets the bar.
  claim every lane in 0..lane_count {
    every length: Length {
      if has_lane(result, lane) and length.is_at_least_about(measured.of[lane]) {
        not @is_missed_by(length)
      }
    }
  }

  prove every lane in 0..lane_count {
    every length: Length {
      if @long_enough < measured.of[lane] and length.is_at_least_about(measured.of[lane]) {
        not @is_missed_by(length)
      }
    }
  } by {
    floats.keeps_order(@long_enough, measured.of[lane])
  }

  where_less(all_lanes(@long_enough), measured)
}
