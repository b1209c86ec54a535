// The lattice of a generator x -> a x + c (mod m), and vectors that are known to be in it.
//
// In dimension t, it holds the integer vectors with x1 + a x2 + ... + a^(t-1) xt = 0 (mod m). Each
// is perpendicular to a family of planes that covers all runs of t successive outputs, and those
// planes are 1 / length apart in the unit cube.
import big { Integer }

pub const max_dimension = 8

pub type Dimension = Int where 2 <= it <= max_dimension

// x1 + a x2 + ... + a^(t-1) xt
pub spec fn polynomial(xs: [Int], a: Int) -> Int {
  if xs.size == 0 { 0 } else { xs[0] + a * polynomial(xs[1..], a) }
}

pub spec fn sum_of_squares(xs: [Int]) -> Int { xs.sum(x => x * x) }

// Whether `xs` is a nonzero vector of the lattice.
pub spec fn is_in_lattice(xs: [Int], multiplier: Int, modulus: Int) -> Bool {
  sum_of_squares(xs) > 0 and big.is_congruent(polynomial(xs, multiplier), 0, modulus)
}

pub spec fn values(xs: [Integer]) -> [Int] { xs.map(x => x.value()) }

pub proof fn next_term(xs: [Int], a: Int, at: Int) {
  require 0 <= at < xs.size
  claim polynomial(xs[..at + 1], a) == polynomial(xs[..at], a) + xs[at] * a.power(at)

  if at > 0 { next_term(xs[1..], a, at - 1) }
}

pub proof fn keeps_congruence(xs: [Int], a: Int, b: Int, modulus: Int) {
  require big.is_congruent(a, b, modulus)
  claim big.is_congruent(polynomial(xs, a), polynomial(xs, b), modulus)

  if xs.size > 0 { keeps_congruence(xs[1..], a, b, modulus) }
}

pub type Vector { pub readonly coordinates: List<Integer>, pub readonly squared_length: Integer }
  claim 2 <= @coordinates.size <= max_dimension
  claim @squared_length.value() == sum_of_squares(values(@coordinates))

// Returns none unless the coordinates are those of a nonzero vector of the lattice. This is the
// only way to make a Vector, so a mistake in a search can't put a false one in a report.
pub fn Vector.checked(
  take coordinates: List<Integer>,
  multiplier: Integer,
  modulus: Integer,
) -> Vector? {
  require 2 <= coordinates.size <= max_dimension, modulus.sign() > 0
  claim (result is not none)
    == is_in_lattice(values(old coordinates), multiplier.value(), modulus.value())
  claim if result is some(vector) { vector.coordinates == old coordinates }

  squared_length = squared_length_of(coordinates)
  division = evaluate(coordinates, multiplier).div_rem_floor(modulus) else panic("no modulus")
  if squared_length.sign() <= 0 or not division.remainder.is_zero() { return none }
  Vector { coordinates, squared_length }
}

pub fn Vector.dimension(self) -> Dimension { @coordinates.size }

fn squared_length_of(xs: [Integer]) -> Integer {
  claim result.value() == sum_of_squares(values(xs))

  var total = Integer.from_int(0)
  for x in xs { total = total.add(x.mul(x)) }

  total
}

fn evaluate(xs: [Integer], multiplier: Integer) -> Integer {
  claim result.value() == polynomial(values(xs), multiplier.value())

  var total = Integer.from_int(0)
  for x in reverse xs { total = x.add(multiplier.mul(total)) }

  total
}
