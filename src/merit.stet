// How good a shortest vector is, on a scale from 0 to 1 that's the same in every dimension.
//
// No lattice of determinant m in dimension t has a shortest vector longer than
// sqrt(gamma) m^(1/t), where gamma is Hermite's constant. A vector's merit is its length divided by
// that. Merits are irrational, but merit^(2t) = squared_length^t / (gamma^t m^2) is a fraction, so
// they can be compared exactly.
import big { Integer }
import ./lattice { Dimension }

// gamma^t, as a numerator and a denominator. It's known for just these dimensions.
pub table hermite_power(dimension: Dimension) -> (Int, Int) {
  2    => (4, 3)
  3    => (2, 1)
  4    => (4, 1)
  5    => (8, 1)
  6    => (64, 3)
  7    => (64, 1)
  else => (256, 1)
}

pub data Fraction { numerator: Integer, denominator: Integer }

// Whether merit^(2t) >= threshold^(2t), with the denominators multiplied out.
pub spec fn reaches(squared_length: Int, t: Dimension, modulus: Int, threshold: Fraction) -> Bool {
  (gamma_above, gamma_below) = hermite_power(t)
  big.power(squared_length, t) * (big.power(threshold.denominator.value(), 2 * t) * gamma_below)
    >= big.power(threshold.numerator.value(), 2 * t) * gamma_above * (modulus * modulus)
}

// A threshold for one modulus and dimension. It holds the parts of `reaches` that are the same for
// every candidate.
pub type Bar {
  pub readonly dimension: Dimension,
  pub readonly modulus: Integer,
  pub readonly threshold: Fraction,
  scale: Integer,
  least: Integer,
}
  claim @scale.value()
    == big.power(@threshold.denominator.value(), 2 * @dimension) * hermite_power(@dimension).1
  claim @least.value()
    == big.power(@threshold.numerator.value(), 2 * @dimension) * hermite_power(@dimension).0
      * (@modulus.value() * @modulus.value())

pub fn Bar.new(dimension: Dimension, modulus: Integer, threshold: Fraction) -> Bar {
  claim result.dimension == dimension and result.modulus == modulus
  claim result.threshold == threshold

  (gamma_above, gamma_below) = hermite_power(dimension)
  scale = threshold.denominator.pow(2 * dimension).mul_int(gamma_below)
  least = threshold.numerator.pow(2 * dimension).mul_int(gamma_above).mul(modulus.mul(modulus))
  Bar { dimension, modulus, threshold, scale, least }
}

pub fn Bar.is_reached_by(self, squared_length: Integer) -> Bool {
  claim result == reaches(squared_length.value(), @dimension, @modulus.value(), @threshold)

  squared_length.pow(@dimension).mul(@scale).compare(@least) >= 0
}

// A merit, with a rounded logarithm that settles most comparisons quickly.
pub type Merit { pub readonly dimension: Dimension, squared_length: Integer, logarithm: F64 }

pub fn Merit.new(dimension: Dimension, squared_length: Integer, modulus: Integer) -> Merit {
  (gamma_above, gamma_below) = hermite_power(dimension)
  best = ((F64(gamma_above) / F64(gamma_below)).log2() + 2.0 * log2(modulus)) / F64(dimension)
  Merit { dimension, squared_length, logarithm: (log2(squared_length) - best) / 2.0 }
}

pub fn Merit.rounded(self) -> F64 { @logarithm.exp2() }

// Returns -1, 0 or 1, as this merit is exactly less than, equal to or greater than `other`. Both
// have to be for this modulus.
pub fn Merit.compare(self, other: Merit, modulus: Integer) -> Int {
  // Each logarithm comes from a few roundings of numbers up to twice the modulus's bit length. This
  // is hundreds of times what those can add up to.
  doubt = F64(modulus.magnitude.bit_length()) * 1e-12
  if @logarithm < other.logarithm - doubt { return -1 }
  if @logarithm > other.logarithm + doubt { return 1 }
  if @dimension == other.dimension { return @squared_length.compare(other.squared_length) }

  // For dimensions s and t, both merits are raised to the power 2st.
  mine = @power(modulus)
  theirs = other.power(modulus)
  left = mine.numerator.pow(other.dimension).mul(theirs.denominator.pow(@dimension))
  right = theirs.numerator.pow(@dimension).mul(mine.denominator.pow(other.dimension))
  left.compare(right)
}

// Returns merit^(2t).
fn Merit.power(self, modulus: Integer) -> Fraction {
  (gamma_above, gamma_below) = hermite_power(@dimension)
  Fraction {
    numerator: @squared_length.pow(@dimension).mul_int(gamma_below),
    denominator: modulus.mul(modulus).mul_int(gamma_above),
  }
}

// Returns the rounded logarithm of a positive number, which may be too large for a float.
pub fn log2(number: Integer) -> F64 {
  require number.sign() > 0

  limbs = number.magnitude.limbs
  top = limbs.size - 1
  below = if top > 0 { F64(limbs[top - 1]).ldexp(-64) } else { 0.0 }
  (F64(limbs[top]) + below).log2() + 64.0 * F64(top)
}
