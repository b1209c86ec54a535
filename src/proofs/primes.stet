part of primes

// Euclid's lemma.
pub proof fn divides_a_factor(prime: Int, a: Int, b: Int) {
  require is_prime(prime), a >= 0, b >= 0, a * b % prime == 0
  claim a % prime == 0 or b % prime == 0

  if a % prime != 0 { cancels(prime, a % prime, b) }
}

proof fn cancels(prime: Int, small: Int, b: Int) {
  require is_prime(prime), 0 < small < prime, b >= 0, small * b % prime == 0
  claim b % prime == 0
  decreases small

  if small > 1 { cancels(prime, prime % small, b) }
}

proof fn divides_base(prime: Int, base: Int, exponent: Int) {
  require is_prime(prime), base >= 0, big.power(base, exponent) % prime == 0
  claim base % prime == 0

  if exponent > 0 {
    divides_a_factor(prime, base, big.power(base, exponent - 1))
    if base % prime != 0 { divides_base(prime, base, exponent - 1) }
  }
}

spec fn least_divisor(number: Int, from: Int) -> Int {
  claim if 2 <= from <= number {
    from <= result <= number
      and number % result == 0
      and every divisor in from..result { number % divisor != 0 }
  }

  decreases max(number - from, 0)

  if from < 2 or from >= number or number % from == 0 {
    from
  } else {
    least_divisor(number, from + 1)
  }
}

pub spec fn least_prime(number: Int) -> Int { least_divisor(number, 2) }

pub proof fn has_a_prime(number: Int) {
  require number >= 2
  claim is_prime(least_prime(number)) and number % least_prime(number) == 0
}

// Each of the primes of `other` takes at least one of its bits.
proof fn power_is_multiple(number: Int, other: Int, bits: Int) {
  require number >= 0, 0 < other < big.power(2, bits), shares_primes(number, other)
  claim big.power(number, bits) % other == 0
  decreases other

  if other > 1 {
    has_a_prime(other)
    prime = least_prime(other)
    rest = other / prime
    power_is_multiple(number, rest, bits - 1)
  }
}

proof fn power_tells(number: Int, other: Int, bits: Int) {
  require number >= 0, 0 < other < big.power(2, bits)
  claim (big.power(number, bits) % other == 0) == shares_primes(number, other)

  if shares_primes(number, other) { power_is_multiple(number, other, bits) }
  if big.power(number, bits) % other == 0 {
    prove every prime in 2..=other {
      if is_prime(prime) and other % prime == 0 { number % prime == 0 }
    } by {
      divides_base(prime, number, bits)
    }
  }
}

pub proof fn has_only_twos(number: Int, bits: Int) {
  require number >= 0, big.power(2, bits) >= 2
  claim shares_primes(number, big.power(2, bits)) == (number % 2 == 0)

  prove is_prime(2) and big.power(2, bits) % 2 == 0
}
