// The period of x -> a x (mod m), for an odd prime m. It's the least n for which a^n is 1, and it
// divides m - 1.
import big { Nat }
import ./factoring { without }
import ./primes { divide, divides, has_every_prime_of, is_one, one_below, power_mod }

pub type PrimeModulus {
  modulus: Nat,
  longest: Nat,       // m - 1
  primes: List<Nat>,  // Those of m - 1.
  half: Nat,
  // m - 1 over each of its odd primes. A shorter period divides one, or `half`.
  fractions: List<Nat>,
}

// The program stops unless `primes` has all the primes of m - 1. Tests are quickest if the
// smallest come first.
pub fn PrimeModulus.new(modulus: Nat, primes: [Nat]) -> PrimeModulus {
  require modulus.is_odd(), not is_one(modulus)

  longest = one_below(modulus)
  var product = Nat.from_u64(1), fractions = List<Nat>()
  for prime in primes {
    if not divides(prime, longest) { panic("not a factor") }
    product = product.mul(prime)
    if prime.is_odd() { fractions.push(divide(longest, prime).quotient) }
  }

  if not has_every_prime_of(product, longest) { panic("a prime is missing") }
  PrimeModulus { modulus, longest, primes, half: longest.shr(1), fractions }
}

// Whether the period is m - 1. Half of all multipliers fail the first test, as multiples of m do.
pub fn PrimeModulus.has_full_period(self, multiplier: Nat) -> Bool {
  base = divide(multiplier, @modulus).remainder
  power_mod(base, @half, @modulus) == @longest
    and @fractions.all(fraction => not is_one(power_mod(base, fraction, @modulus)))
}

// A multiple of m sends every seed to 0, where it stays, so its period is 1.
pub fn PrimeModulus.period_of(self, multiplier: Nat) -> Nat {
  base = divide(multiplier, @modulus).remainder
  if base.is_zero() { return Nat.from_u64(1) }

  // Each prime is taken out, and put back as often as it's needed.
  var period = @longest
  for prime in @primes {
    period = without(period, prime)
    var power = power_mod(base, period, @modulus)
    while not is_one(power) {
      (period, power) = (period.mul(prime), power_mod(power, prime, @modulus))
      if period.compare(@longest) > 0 { panic("the modulus isn't prime") }
    }
  }

  period
}
