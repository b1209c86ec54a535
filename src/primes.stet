// Prime numbers, and the arithmetic of remainders that goes with them.
import big { Nat }

// Whether every prime that divides `other` divides `number` too. It needs no factors: no prime
// divides `other` as many times as it has bits, so that power of `number` is a multiple of it.
pub fn has_every_prime_of(number: Nat, other: Nat) -> Bool {
  power_mod(number, Nat.from_u64(u64(other.bit_length())), other).is_zero()
}

pub fn power_mod(base: Nat, exponent: Nat, modulus: Nat) -> Nat {
  big.pow_mod(base, exponent, modulus) else panic("no modulus")
}
