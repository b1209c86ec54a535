// The exact value of a float, so that a claim can compare one with a long integer.
//
// Floats that aren't negative are in the order of their bits. So one's bits, as a number, say how
// many *steps* it is above zero. Each is a whole number of the smallest float, a *grain*.
import big { Integer }
import ./roots { Root, ratio }

const grain_bits = 1074

pub spec fn grains_in_one() -> Int {
  opaque

  claim result > 0

  big.power(2, grain_bits)
}

// This is IEEE 754's formula.
pub spec fn grains_at(steps: Int) -> Int {
  opaque

  claim result >= 0

  if steps < 1 << 52 { return max(steps, 0) }
  ((1 << 52) + steps % (1 << 52)) * big.power(2, steps / (1 << 52) - 1)
}

pub spec fn value_at(steps: Int) -> Root { ratio(grains_at(steps), grains_in_one()) }

pub spec fn grains(number: F64) -> Int { grains_at(number.bits()) }

pub fn one_in_grains() -> Integer {
  claim result.value() == grains_in_one()

  Integer.from_int(1).shl(grain_bits)
}

// The number mustn't be negative.
pub fn in_grains(number: F64) -> Integer {
  claim result.value() == grains(number)

  steps = Int(number.bits())
  if steps < 1 << 52 { return Integer.from_int(steps) }
  Integer.from_int((1 << 52) + steps % (1 << 52)).shl(steps / (1 << 52) - 1)
}

pub proof fn grows_with_steps(low: Int, high: Int) {
  require low <= high
  claim grains_at(low) <= grains_at(high)
  claim if 0 <= low < high { grains_at(low) < grains_at(high) }
  decreases high - low

  if low < high { grows_with_steps(low, high - 1) }
}

pub proof fn keeps_order(low: F64, high: F64) {
  require 0.0 < low < high
  claim grains(low) < grains(high)

  grows_with_steps(low.bits(), high.bits())
}
