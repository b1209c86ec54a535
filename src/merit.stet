// How good a shortest vector is, on a scale from 0 to 1 that's the same in every dimension.
//
// No lattice of determinant m in dimension t has a shortest vector longer than
// sqrt(gamma) m^(1/t), where gamma is Hermite's constant. A vector's merit is its length divided by
// that. Merits are irrational, but merit^(2t) = squared_length^t / (gamma^t m^2) is a fraction, so
// they can be compared exactly.
part proofs/merit

import big { Integer }
import ./lattice { Dimension }
import ./roots { Root, ratio }

// gamma^t, as a numerator and a denominator. It's known for just these dimensions.
pub table hermite_power(dimension: Dimension) -> (Int, Int) {
  2    => (4, 3)
  3    => (2, 1)
  4    => (4, 1)
  5    => (8, 1)
  6    => (64, 3)
  7    => (64, 1)
  else => (256, 1)
}

pub data Fraction { numerator: Integer, denominator: Integer }

pub spec fn Fraction.value(self) -> Root { ratio(@numerator.value(), @denominator.value()) }

// Whether merit^(2t) >= threshold^(2t), with the denominators multiplied out.
pub spec fn reaches(squared_length: Int, t: Dimension, modulus: Int, threshold: Fraction) -> Bool {
  (gamma_above, gamma_below) = hermite_power(t)
  big.power(squared_length, t) * (big.power(threshold.denominator.value(), 2 * t) * gamma_below)
    >= big.power(threshold.numerator.value(), 2 * t) * gamma_above * (modulus * modulus)
}

// The exact merit of a vector, squared.
pub spec fn squared_merit(squared_length: Int, t: Dimension, modulus: Int) -> Root {
  (gamma_above, gamma_below) = hermite_power(t)
  Root {
    above: squared_length.power(t) * gamma_below,
    below: modulus * modulus * gamma_above,
    degree: t,
  }
}

// A `Root` that code can work with.
pub data Radical { above: Integer, below: Integer, degree: Size }

pub spec fn Radical.value(self) -> Root {
  Root { above: @above.value(), below: @below.value(), degree: @degree }
}

pub fn Radical.squared_merit(squared_length: Integer, t: Dimension, modulus: Integer) -> Radical {
  claim result.value() == squared_merit(squared_length.value(), t, modulus.value())

  (gamma_above, gamma_below) = hermite_power(t)
  proof roots.same_power(squared_length.value(), t)
  Radical {
    above: squared_length.pow(t).mul_int(gamma_below),
    below: modulus.mul(modulus).mul_int(gamma_above),
    degree: t,
  }
}

// Returns -1, 0 or 1, as this is exactly less than, equal to or greater than `other`.
pub fn Radical.compare(self, other: Radical) -> Int {
  proved require @value().is_valid() and other.value().is_valid()
  claim (result < 0) == @value().is_below(other.value())
  claim (result > 0) == other.value().is_below(@value())

  if @degree == other.degree {
    proof roots.order_in_one_degree(@value(), other.value())
    return @above.mul(other.below).compare(other.above.mul(@below))
  }

  // Both are raised to both degrees.
  left = @above.pow(other.degree).mul(other.below.pow(@degree))
  right = other.above.pow(@degree).mul(@below.pow(other.degree))
  proof {
    roots.same_power(@above.value(), other.degree)
    roots.same_power(@below.value(), other.degree)
    roots.same_power(other.above.value(), @degree)
    roots.same_power(other.below.value(), @degree)
  }

  left.compare(right)
}

// A bracket counts in parts of this many to the unit.
pub const fineness = 1 << 60

// Two close numbers with the squared length whose merit is 1 between them. A squared length that's
// divided by these brackets its squared merit, with no need for powers.
pub type Bracket {
  pub readonly dimension: Dimension,
  pub readonly modulus: ProofOnly<Integer>,
  pub readonly low: Integer,
  pub readonly high: Integer,
}
  claim @low.value() > 0 and @high.value() > 0 and @modulus.value() > 0
  claim @low.value().power(@dimension) * hermite_power(@dimension).1
    <= fine_power(@dimension, @modulus.value())
  claim @high.value().power(@dimension) * hermite_power(@dimension).1
    >= fine_power(@dimension, @modulus.value())

spec fn fine_power(t: Dimension, modulus: Int) -> Int {
  fineness.power(t) * (modulus * modulus * hermite_power(t).0)
}

// Floats propose the two numbers, and exact arithmetic checks them.
pub fn Bracket.new(dimension: Dimension, modulus: Integer) -> Bracket {
  require modulus.sign() > 0
  claim result.dimension == dimension and result.modulus == modulus

  // This comes from a few roundings of numbers up to about twice the modulus's bit length.
  logarithm = log2_of_best(dimension, modulus) + F64(fineness).log2()
  log_error = (logarithm * F64(dimension)) * 1e-14
  (low, high) = (exp2(logarithm - log_error), exp2(logarithm + log_error))

  (gamma_above, gamma_below) = hermite_power(dimension)
  exact = Integer.from_int(fineness).pow(dimension).mul(modulus.mul(modulus).mul_int(gamma_above))
  is_between = low.sign() > 0
    and low.pow(dimension).mul_int(gamma_below).compare(exact) <= 0
    and high.sign() > 0
    and high.pow(dimension).mul_int(gamma_below).compare(exact) >= 0
  if not is_between { panic("a logarithm is further off than its allowed error") }

  proof {
    roots.same_power(low.value(), dimension)
    roots.same_power(high.value(), dimension)
    roots.same_power(fineness, dimension)
  }

  Bracket { dimension, modulus: proof_only(modulus), low, high }
}

// What it takes to compare the merits of one modulus.
pub type Scale { pub readonly modulus: Integer, pub readonly brackets: List<Bracket> }
  claim @modulus.value() > 0
  claim every at, bracket in @brackets {
    bracket.dimension == at + 2 and bracket.modulus == @modulus
  }

pub fn Scale.new(modulus: Integer, last_dimension: Dimension) -> Scale {
  require modulus.sign() > 0
  claim result.modulus == modulus and result.brackets.size == last_dimension - 1

  var brackets = List<Bracket>()
  for at in 0..last_dimension - 1 { brackets.push(Bracket(at + 2, modulus)) }
  Scale { modulus, brackets }
}

// A merit, with a rounded logarithm for printing it.
pub type Merit {
  pub readonly dimension: Dimension,
  pub readonly squared_length: Integer,
  logarithm: F64,
}
  claim @squared_length.value() > 0

pub fn Merit.new(dimension: Dimension, squared_length: Integer, modulus: Integer) -> Merit {
  require squared_length.sign() > 0
  claim result.dimension == dimension and result.squared_length == squared_length

  logarithm = (log2(squared_length) - log2_of_best(dimension, modulus)) / 2.0
  Merit { dimension, squared_length, logarithm }
}

pub spec fn Merit.square(self, modulus: Int) -> Root {
  squared_merit(@squared_length.value(), @dimension, modulus)
}

pub fn Merit.exact_square(self, modulus: Integer) -> Radical {
  claim result.value() == @square(modulus.value())

  Radical.squared_merit(@squared_length, @dimension, modulus)
}

pub fn Merit.rounded(self) -> F64 { @logarithm.exp2() }

// Returns -1, 0 or 1, as this merit is exactly less than, equal to or greater than `other`. Both
// have to be for the scale's modulus.
pub fn Merit.compare(self, other: Merit, scale: Scale) -> Int {
  spec modulus = scale.modulus.value()
  claim (result < 0) == @square(modulus).is_below(other.square(modulus))
  claim (result > 0) == other.square(modulus).is_below(@square(modulus))

  if @dimension == other.dimension {
    proof longer_is_better(
      @squared_length.value(),
      other.squared_length.value(),
      @dimension,
      modulus,
    )
    proof longer_is_better(
      other.squared_length.value(),
      @squared_length.value(),
      @dimension,
      modulus,
    )
    return @squared_length.compare(other.squared_length)
  }

  if other.is_clearly_below(self, scale) { return 1 }
  if @is_clearly_below(other, scale) { return -1 }

  @exact_square(scale.modulus).compare(other.exact_square(scale.modulus))
}

// This settles most comparisons quickly.
fn Merit.is_clearly_below(self, other: Merit, scale: Scale) -> Bool {
  spec modulus = scale.modulus.value()
  claim if result { @square(modulus).is_below(other.square(modulus)) }

  (mine, theirs) = (scale.brackets[@dimension - 2], scale.brackets[other.dimension - 2])
  proof order_by_brackets(@squared_length.value(), mine, other.squared_length.value(), theirs)
  @squared_length.mul(theirs.high).compare(other.squared_length.mul(mine.low)) < 0
}

// Returns the rounded logarithm of the squared length whose merit is 1.
fn log2_of_best(dimension: Dimension, modulus: Integer) -> F64 {
  (gamma_above, gamma_below) = hermite_power(dimension)
  ((F64(gamma_above) / F64(gamma_below)).log2() + 2.0 * log2(modulus)) / F64(dimension)
}

// Returns 2 to a power of at least 52, rounded to a float's precision.
fn exp2(logarithm: F64) -> Integer {
  shift = logarithm.to_int(low: 52) else panic("too small")
  leading = (logarithm - F64(shift - 52)).exp2().to_int() else panic("too large")
  Integer.from_int(leading).shl(shift - 52)
}

// Returns the rounded logarithm of a positive number, which may be too large for a float.
pub fn log2(number: Integer) -> F64 {
  require number.sign() > 0

  limbs = number.magnitude.limbs
  top = limbs.size - 1
  below = if top > 0 { F64(limbs[top - 1]).ldexp(-64) } else { 0.0 }
  (F64(limbs[top]) + below).log2() + 64.0 * F64(top)
}
