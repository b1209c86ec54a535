// The period of x -> a x (mod m), for an odd prime m. It's the least n for which a^n is 1, and it
// divides m - 1.
part proofs/periods

import big { Nat }
import ./factoring { without }
import ./primes { divide, divides, has_every_prime_of, is_one, is_prime, one_below, power_mod }

spec fn returns_after(a: Int, m: Int, steps: Int) -> Bool { big.power(a, steps) % m == 1 }

pub spec fn has_period(a: Int, m: Int, period: Int) -> Bool {
  m > 0
    and returns_after(a, m, period)
    and every steps in 1..period { not returns_after(a, m, steps) }
}

pub spec fn are_prime(numbers: [Nat]) -> Bool {
  every number in numbers { is_prime(number.value()) }
}

// Whether these are all below `longest`, and include its quotient by each of its odd primes.
spec fn are_fractions(fractions: [Nat], longest: Int) -> Bool {
  (every fraction in fractions { 0 < fraction.value() < longest }) and every prime in 3..=longest {
    if is_prime(prime) and longest % prime == 0 {
      any fraction in fractions { fraction.value() == longest / prime }
    }
  }
}

pub type PrimeModulus {
  pub readonly modulus: Nat,
  pub readonly primes: List<Nat>,  // Those of m - 1.
  longest: Nat,                    // m - 1
  half: Nat,
  fractions: List<Nat>,  // A shorter period divides one of these, or `half`.
}
  claim @modulus.value() > 2 and @modulus.value() % 2 == 1
  claim @longest.value() == @modulus.value() - 1 and @half.value() == @longest.value() / 2
  claim if are_prime(@primes) { are_fractions(@fractions, @longest.value()) }

// The program stops unless `primes` has all the primes of m - 1. Tests are quickest if the
// smallest come first.
pub fn PrimeModulus.new(modulus: Nat, primes: [Nat]) -> PrimeModulus {
  require modulus.is_odd(), not is_one(modulus)
  claim result.modulus == modulus and result.primes == primes

  longest = one_below(modulus)
  var product = Nat.from_u64(1), fractions = List<Nat>()
  for prime in primes {
    invariant if are_prime(primes) {
      every fraction in fractions { 0 < fraction.value() < longest.value() }
    }

    // The product ends up with every prime of m - 1, so none goes without its fraction.
    invariant if are_prime(primes) { covers(fractions, longest.value(), product.value()) }

    if not divides(prime, longest) { panic("not a factor") }
    spec (earlier, done) = (fractions, product.value())
    product = product.mul(prime)
    if prime.is_odd() { fractions.push(divide(longest, prime).quotient) }
    prove if are_prime(primes) { covers(fractions, longest.value(), done * prime.value()) } by {
      covers_another(earlier, fractions, longest.value(), done, prime.value())
    }
  }

  if not has_every_prime_of(product, longest) { panic("a prime is missing") }
  PrimeModulus { modulus, primes, longest, half: longest.shr(1), fractions }
}

// Whether the period is m - 1. Half of all multipliers fail the first test, as multiples of m do.
pub fn PrimeModulus.has_full_period(self, multiplier: Nat) -> Bool {
  spec a = multiplier.value()
  spec m = @modulus.value()
  claim if are_prime(@primes) and result { has_period(a, m, m - 1) }
  claim if are_prime(@primes) and is_prime(m) and has_period(a, m, m - 1) { result }

  base = divide(multiplier, @modulus).remainder
  passes = power_mod(base, @half, @modulus).compare(@longest) == 0
    and @fractions.all(fraction => not is_one(power_mod(base, fraction, @modulus)))
  prove if are_prime(@primes) {
    (not passes or has_period(a, m, m - 1))
      and (passes or not is_prime(m) or not has_period(a, m, m - 1))
  } by {
    tests_suffice(a, m, @fractions)
  }

  passes
}

// A multiple of m sends every seed to 0, where it stays, so its period is 1.
pub fn PrimeModulus.period_of(self, multiplier: Nat) -> Nat {
  base = divide(multiplier, @modulus).remainder
  if base.is_zero() { return Nat.from_u64(1) }

  // Each prime is taken out, and put back as often as it's needed.
  var period = @longest
  for prime in @primes {
    period = without(period, prime)
    var power = power_mod(base, period, @modulus)
    while not is_one(power) {
      (period, power) = (period.mul(prime), power_mod(power, prime, @modulus))
      if period.compare(@longest) > 0 { panic("the modulus isn't prime") }
    }
  }

  period
}
