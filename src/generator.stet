// The kinds of generator: which multipliers are *fit* for each, the period that those give, and the
// modulus of the lattice that its points lie on.
import big { Integer, Nat }
import ./batch { Strip, batch_size }
import ./digits { integer_of }
import ./grading { Modulus }
import ./lanes { rounder }
import ./periods { PrimeModulus, are_prime, has_period }
import ./primes { has_every_prime_of, is_prime, shares_primes }

pub type Kind =
  | lcg  // an increment that's coprime to the modulus
  | mcg  // no increment

// Every fit multiplier leaves this remainder. The step is 1, 2, 4 or 8.
data Ending { step: u64, remainder: u64 }

pub type Generator {
  pub readonly kind: Kind,
  pub readonly modulus: Modulus,
  pub readonly period: Integer,
  pub readonly graded_modulus: Modulus,
  ending: Ending,
  is_binary: Bool,  // Whether the modulus is a power of two. If so, the ending is all that matters.
  prime: PrimeModulus? = none,  // Only for an mcg.
}
  claim @is_binary == (@prime is none and is_binary(@modulus.value()))
  claim if @kind == :lcg { @prime is none and @ending.is_for_lcg(@modulus.value()) }
  claim if @kind == :mcg and @prime is none {
    @is_binary and @ending == Ending { step: 8, remainder: 5 }
  }
  claim if @prime is some(prime) {
    prime.modulus.value() == @modulus.value() and @ending == Ending { step: 1, remainder: 0 }
  }

spec fn is_binary(number: Int) -> Bool { number == big.power(2, big.bit_size(number) - 1) }

spec fn Ending.is_for_lcg(self, modulus: Int) -> Bool {
  @step == (if modulus % 4 == 0 { 4 } else if modulus % 2 == 0 { 2 } else { 1 })
    and @remainder == Int(modulus % 2 == 0)
}

// Hull and Dobell's condition for the full period.
spec fn suits_lcg(a: Int, m: Int) -> Bool {
  shares_primes((a - 1).abs(), m) and (m % 4 != 0 or (a - 1) % 4 == 0)
}

pub fn Generator.lcg(modulus: Modulus) -> Generator {
  claim result.kind == :lcg and result.modulus == modulus
  claim result.period == modulus and result.graded_modulus == modulus

  low = low_limb(modulus.magnitude)
  step: u64 = if low % 4 == 0 { 4 } else if low % 2 == 0 { 2 } else { 1 }
  Generator {
    kind: :lcg,
    modulus,
    period: modulus,
    graded_modulus: modulus,
    ending: Ending { step, remainder: 1 % step },
    is_binary: is_power_of_two(modulus.magnitude),
  }
}

// Returns none unless the modulus is a power of two from 8. An odd seed never changes its lowest
// two bits, so the points are those of a generator with a quarter of the modulus.
pub fn Generator.binary_mcg(modulus: Modulus) -> Generator? {
  claim (result is not none) == (modulus.value() >= 8 and is_binary(modulus.value()))
  claim if result is some(made) {
    made.kind == :mcg
      and made.modulus == modulus
      and made.prime is none
      and made.period.value() == modulus.value() / 4
      and made.graded_modulus == made.period
  }

  if not is_power_of_two(modulus.magnitude) { return none }

  quarter = try Modulus.of(modulus.shr(2))
  Generator {
    kind: :mcg,
    modulus,
    period: quarter,
    graded_modulus: quarter,
    ending: Ending { step: 8, remainder: 5 },
    is_binary: true,
  }
}

// The modulus has to be an odd prime, and `primes` those of the number before it.
pub fn Generator.prime_mcg(modulus: Modulus, primes: [Nat]) -> Generator {
  claim result.kind == :mcg and result.modulus == modulus and result.graded_modulus == modulus
  claim result.period.value() == modulus.value() - 1
  claim result.prime is some(prime) and prime.primes == primes

  Generator {
    kind: :mcg,
    modulus,
    period: modulus.sub_int(1),
    graded_modulus: modulus,
    ending: Ending { step: 1, remainder: 0 },
    is_binary: false,
    prime: PrimeModulus(modulus.magnitude, primes),
  }
}

fn low_limb(number: Nat) -> u64 {
  claim result % 8 == number.value() % 8

  number.limbs.first() else 0
}

fn is_power_of_two(number: Nat) -> Bool {
  require not number.is_zero()
  claim result == is_binary(number.value())

  number.compare(Nat.from_u64(1).shl(number.bit_length() - 1)) == 0
}

pub fn Generator.is_fit(self, multiplier: Integer) -> Bool {
  require not multiplier.negative
  spec a = multiplier.value()
  spec m = @modulus.value()
  claim if @kind == :lcg { result == suits_lcg(a, m) }
  claim if @kind == :mcg and @prime is none { result == (a % 8 == 5) }
  claim if @prime is some(prime) and are_prime(prime.primes) and is_prime(m) {
    result == has_period(a, m, m - 1)
  }

  prove if is_binary(m) { shares_primes((a - 1).abs(), m) == (a % 2 == 1) } by {
    primes.has_only_twos((a - 1).abs(), big.bit_size(m) - 1)
  }

  if low_limb(multiplier.magnitude) % @ending.step != @ending.remainder { return false }
  if @prime is some(prime) { return prime.has_full_period(multiplier.magnitude) }
  @is_binary or has_every_prime_of(multiplier.sub_int(1).magnitude, @modulus.magnitude)
}

// Returns those of `chosen`'s bits whose multipliers are fit. There's a strip for each place.
pub fn Generator.fit_lanes(self, multipliers: [Strip<2>], chosen: u64) -> u64 {
  claim result & ~chosen == 0

  var fit = chosen & lanes_with(@ending, multipliers[0])
  if @is_binary { return fit }

  for at in 0..batch_size {
    bit = u64(1) << at
    if fit & bit != 0 and not @is_fit(integer_of(multipliers.map(strip => strip[at]))) {
      fit &= ~bit
    }
  }

  fit
}

// Adding `rounder` to a digit leaves its value in the float's lowest bits.
simd fn lanes_with(ending: Ending, lowest_digits: Strip<2>) -> u64 {
  (mask, remainder) = (ending.step - 1, copy ending.remainder)
  var found: u64 = 0
  for at in 0..batch_size {
    found |= if (lowest_digits[at] + rounder).bits() & mask == remainder { u64(1) << at } else { 0 }
  }

  found
}

// Why a multiplier is unfit.
pub type Flaw = no_full_period | not_5_modulo_8 | short_period(Nat)

pub data Unfit { multiplier: Integer, flaw: Flaw }

pub fn Generator.explain(self, unfit: Integer) -> Unfit {
  flaw: Flaw = match @kind {
    :lcg => :no_full_period
    :mcg if @prime is some(prime) => :short_period(prime.period_of(unfit.magnitude))
    :mcg => :not_5_modulo_8
  }

  Unfit { multiplier: unfit, flaw }
}
