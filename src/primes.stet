// Prime numbers, and the arithmetic of remainders that goes with them.
part proofs/primes

import big { Integer, Nat }

pub spec fn is_prime(number: Int) -> Bool {
  number >= 2 and every divisor in 2..number { number % divisor != 0 }
}

// Whether every prime that divides `other` divides `number` too.
pub spec fn shares_primes(number: Int, other: Int) -> Bool {
  every prime in 2..=other {
    if is_prime(prime) and other % prime == 0 { number % prime == 0 }
  }
}

// This needs no factors. No prime divides `other` as many times as it has bits, so if `number` has
// them all, that power of it is a multiple of `other`.
pub fn has_every_prime_of(number: Nat, other: Nat) -> Bool {
  require not other.is_zero()
  claim result == shares_primes(number.value(), other.value())

  bits = other.bit_length()
  prove (big.power(number.value(), bits) % other.value() == 0)
      == shares_primes(number.value(), other.value()) by {
    power_tells(number.value(), other.value(), bits)
  }

  power_mod(number, Nat.from_u64(u64(bits)), other).is_zero()
}

pub fn power_mod(base: Nat, exponent: Nat, modulus: Nat) -> Nat {
  big.pow_mod(base, exponent, modulus) else panic("no modulus")
}

pub fn product_mod(a: Nat, b: Nat, modulus: Nat) -> Nat {
  big.mul_mod(a, b, modulus) else panic("no modulus")
}

pub fn divide(number: Nat, divisor: Nat) -> big.NatDivision {
  number.div_rem(divisor) else panic("no divisor")
}

pub fn divides(divisor: Nat, number: Nat) -> Bool {
  not divisor.is_zero() and divide(number, divisor).remainder.is_zero()
}

pub fn is_one(number: Nat) -> Bool { number.to_u64() == 1 }

pub fn one_below(number: Nat) -> Nat {
  number.checked_sub(Nat.from_u64(1)) else panic("nothing is below 0")
}

pub const small_primes = primes_below(4096)

fn primes_below(limit: u64) -> List<Nat> {
  var found = List<u64>()
  for number in 2..limit {
    if found.all(prime => number % prime != 0) { found.push(number) }
  }

  found.map(prime => Nat.from_u64(prime))
}

// The Baillie-PSW test. Every prime passes it. No composite below 2^64 does, and none is known to.
pub fn is_probable_prime(number: Nat) -> Bool {
  if is_one(number) { return false }
  if small_primes.first_where(prime => divides(prime, number)) is some(prime) {
    return prime == number
  }

  passes_miller_rabin(number) and passes_lucas(number)
}

// Returns d and s, where the number is d 2^s and d is odd.
fn odd_part_and_twos(number: Nat) -> (Nat, Int) {
  twos = number.trailing_zeros() else panic("0 has no odd part")
  (number.shr(twos), twos)
}

// The strong test to base 2, of an odd number.
fn passes_miller_rabin(number: Nat) -> Bool {
  minus_one = one_below(number)
  (odd_part, twos) = odd_part_and_twos(minus_one)
  var power = power_mod(Nat.from_u64(2), odd_part, number)
  if is_one(power) { return true }

  for _ in 0..twos {
    if power == minus_one { return true }
    power = product_mod(power, power, number)
  }

  false
}

// The strong Lucas test of an odd number, with P = 1 and Selfridge's Q.
fn passes_lucas(number: Nat) -> Bool {
  q = selfridge_q(number) else return false
  modulus = number.to_integer()
  (odd_part, twos) = odd_part_and_twos(number.add(Nat.from_u64(1)))

  // These are V(k), V(k + 1) and Q^k, where k is the bits of the odd part so far.
  var v = Integer.from_int(2), next = Integer.from_int(1), q_power = Integer.from_int(1)
  for bit in reverse 0..odd_part.bit_length() {
    between = reduced(v.mul(next).sub(q_power), modulus)
    if odd_part.has_bit(bit) {
      (v, next) = (between, doubled(next, q_power.mul_int(q), modulus))
      q_power = reduced(q_power.mul(q_power).mul_int(q), modulus)
    } else {
      (v, next) = (doubled(v, q_power, modulus), between)
      q_power = reduced(q_power.mul(q_power), modulus)
    }
  }

  // D U(k) is 2 V(k + 1) - V(k), so this tests whether U(k) is 0.
  if reduced(next.mul_int(2), modulus) == v { return true }

  for _ in 0..twos {
    if v.is_zero() { return true }
    (v, q_power) = (doubled(v, q_power, modulus), reduced(q_power.mul(q_power), modulus))
  }

  false
}

// Returns V(2 k), from V(k) and Q^k.
fn doubled(v: Integer, q_power: Integer, modulus: Integer) -> Integer {
  reduced(v.mul(v).sub(q_power.mul_int(2)), modulus)
}

fn reduced(number: Integer, modulus: Integer) -> Integer {
  (number.div_rem_floor(modulus) else panic("no modulus")).remainder
}

// Returns (1 - D) / 4, for the first D of 5, -7, 9, -11 and so on whose Jacobi symbol is -1, or
// none if the number turns out to be composite. A square has no such D.
fn selfridge_q(number: Nat) -> Int? {
  if number.sqrt().pow(2) == number { return none }

  var size = 5
  loop {
    // Since D is 1 modulo 4, the symbol can be turned over.
    divisor = Nat.from_u64(u64(size))
    symbol = jacobi(Int(divide(number, divisor).remainder.to_u64() else panic("too large")), size)
    if symbol == -1 {
      return if size % 4 == 1 { (1 - size) / 4 } else { (1 + size) / 4 }
    }

    if symbol == 0 and divisor != number { return none }
    size += 2
  }
}

// The Jacobi symbol (a / n), for an odd n.
fn jacobi(a: Int, n: Int) -> Int {
  if n == 1 { return 1 }
  if a == 0 { return 0 }
  if a % 2 == 0 {
    return jacobi(a / 2, n) * if n % 8 is 3 | 5 { -1 } else { 1 }
  }

  jacobi(n % a, a) * if a % 4 == 3 and n % 4 == 3 { -1 } else { 1 }
}
