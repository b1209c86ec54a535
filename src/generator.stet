// The kinds of generator: which multipliers are *fit* for each, the period that those give, and the
// modulus of the lattice that its points lie on.
import big { Integer, Nat }
import ./batch { Strip, batch_size }
import ./digits { integer_of }
import ./grading { Modulus }
import ./lanes { rounder }
import ./periods { PrimeModulus, are_prime, has_period }
import ./primes { has_every_prime_of, is_prime, shares_primes }

pub type Kind =
  | lcg  // an increment that's coprime to the modulus
  | mcg  // no increment

// An mcg comes in two forms, whose modulus is a power of two or a prime.
pub type Generator = lcg(Lcg) | binary_mcg(BinaryModulus) | prime_mcg(PrimeModulus)

// If the modulus is a power of two, a multiplier's ending is all that matters.
type Lcg { modulus: Modulus, is_binary: Bool }
  claim @is_binary == is_binary(@modulus.value())

type BinaryModulus = Modulus
  where it.compare(Integer.from_int(8)) >= 0 and is_power_of_two(it.magnitude)

spec fn is_binary(number: Int) -> Bool { number == big.power(2, big.bit_size(number) - 1) }

pub fn Generator.new_lcg(modulus: Modulus) -> Generator {
  claim result is :lcg(lcg) and lcg.modulus == modulus

  :lcg(Lcg { modulus, is_binary: is_power_of_two(modulus.magnitude) })
}

// Returns none unless the modulus is a power of two from 8.
pub fn Generator.new_binary_mcg(modulus: Modulus) -> Generator? {
  claim (result is not none) == (modulus.value() >= 8 and is_binary(modulus.value()))
  claim if result is some(made) { made is :binary_mcg(binary) and binary == modulus }

  Generator.binary_mcg(try BinaryModulus.of(modulus))
}

// The modulus has to be an odd prime, and `primes` those of the number before it.
pub fn Generator.new_prime_mcg(modulus: Modulus, primes: [Nat]) -> Generator {
  claim result is :prime_mcg(prime)
    and prime.modulus == modulus.magnitude
    and prime.primes == primes

  :prime_mcg(PrimeModulus(modulus.magnitude, primes))
}

pub fn Generator.kind(self) -> Kind {
  claim (result == :lcg) == (self is :lcg(_))

  match self {
    :lcg(_) => :lcg
    :binary_mcg(_) | :prime_mcg(_) => :mcg
  }
}

pub fn Generator.modulus(self) -> Modulus {
  claim result.value() == match self {
    :lcg(lcg) => lcg.modulus.value()
    :binary_mcg(modulus) => modulus.value()
    :prime_mcg(prime) => prime.modulus.value()
  }

  match self {
    :lcg(lcg) => lcg.modulus
    :binary_mcg(modulus) => modulus
    :prime_mcg(prime) => prime.modulus.to_integer()
  }
}

pub fn Generator.period(self) -> Integer {
  spec m = @modulus().value()
  claim if self is :lcg(_) { result.value() == m }
  claim if self is :binary_mcg(_) { result.value() == m / 4 }
  claim if self is :prime_mcg(_) { result.value() == m - 1 }

  match self {
    :lcg(_) => @modulus()
    :binary_mcg(_) => @modulus().shr(2)
    :prime_mcg(_) => @modulus().sub_int(1)
  }
}

pub fn Generator.graded_modulus(self) -> Modulus {
  spec m = @modulus().value()
  claim result.value() == if self is :binary_mcg(_) { m / 4 } else { m }

  match self {
    :lcg(_) | :prime_mcg(_) => @modulus()

    // An odd seed never changes its lowest two bits, so the points are those of a generator with a
    // quarter of the modulus.
    :binary_mcg(_) => @modulus().shr(2)
  }
}

// Every fit multiplier leaves this remainder. The step is 1, 2, 4 or 8.
data Ending { step: u64, remainder: u64 }

const binary_mcg_ending = Ending { step: 8, remainder: 5 }

fn Lcg.ending(self) -> Ending {
  low = low_limb(@modulus.magnitude)
  step: u64 = if low % 4 == 0 { 4 } else if low % 2 == 0 { 2 } else { 1 }
  Ending { step, remainder: 1 % step }
}

fn has_ending(number: Nat, ending: Ending) -> Bool {
  low_limb(number) % ending.step == ending.remainder
}

fn low_limb(number: Nat) -> u64 {
  claim result % 8 == number.value() % 8

  number.limbs.first() else 0
}

fn is_power_of_two(number: Nat) -> Bool {
  claim result == (number.value() > 0 and is_binary(number.value()))

  not number.is_zero() and number.compare(Nat.from_u64(1).shl(number.bit_length() - 1)) == 0
}

// Hull and Dobell's condition for the full period.
spec fn suits_lcg(a: Int, m: Int) -> Bool {
  shares_primes((a - 1).abs(), m) and (m % 4 != 0 or (a - 1) % 4 == 0)
}

fn Lcg.has_full_period(self, multiplier: Integer) -> Bool {
  require not multiplier.negative
  spec a = multiplier.value()
  spec m = @modulus.value()
  claim result == suits_lcg(a, m)

  prove if is_binary(m) { shares_primes((a - 1).abs(), m) == (a % 2 == 1) } by {
    primes.has_only_twos((a - 1).abs(), big.bit_size(m) - 1)
  }

  has_ending(multiplier.magnitude, @ending())
    and (@is_binary or has_every_prime_of(multiplier.sub_int(1).magnitude, @modulus.magnitude))
}

pub fn Generator.is_fit(self, multiplier: Integer) -> Bool {
  require not multiplier.negative
  spec a = multiplier.value()
  claim if self is :lcg(lcg) { result == suits_lcg(a, lcg.modulus.value()) }
  claim if self is :binary_mcg(_) { result == (a % 8 == 5) }
  claim if self is :prime_mcg(prime)
      and are_prime(prime.primes)
      and is_prime(prime.modulus.value()) {
    result == has_period(a, prime.modulus.value(), prime.modulus.value() - 1)
  }

  match self {
    :lcg(lcg) => lcg.has_full_period(multiplier)
    :binary_mcg(_) => has_ending(multiplier.magnitude, binary_mcg_ending)
    :prime_mcg(prime) => prime.has_full_period(multiplier.magnitude)
  }
}

// Returns those of `chosen`'s bits whose multipliers are fit. There's a strip for each place.
pub fn Generator.fit_lanes(self, multipliers: [Strip<2>], chosen: u64) -> u64 {
  claim result & ~chosen == 0

  match self {
    :lcg(lcg) => {
      likely = chosen & lanes_with(lcg.ending(), multipliers[0])
      if lcg.is_binary { likely } else { @fit_one_by_one(multipliers, likely) }
    }
    :binary_mcg(_) => chosen & lanes_with(binary_mcg_ending, multipliers[0])
    :prime_mcg(_) => @fit_one_by_one(multipliers, chosen)
  }
}

fn Generator.fit_one_by_one(self, multipliers: [Strip<2>], chosen: u64) -> u64 {
  claim result & ~chosen == 0

  var fit = chosen
  for at in 0..batch_size {
    bit = u64(1) << at
    if fit & bit != 0 and not @is_fit(integer_of(multipliers.map(strip => strip[at]))) {
      fit &= ~bit
    }
  }

  fit
}

// Adding `rounder` to a digit leaves its value in the float's lowest bits.
simd fn lanes_with(ending: Ending, lowest_digits: Strip<2>) -> u64 {
  (mask, remainder) = (ending.step - 1, copy ending.remainder)
  var found: u64 = 0
  for at in 0..batch_size {
    found |= if (lowest_digits[at] + rounder).bits() & mask == remainder { u64(1) << at } else { 0 }
  }

  found
}

// Why a multiplier is unfit.
pub type Flaw = no_full_period | not_5_modulo_8 | short_period(Nat)

pub data Unfit { multiplier: Integer, flaw: Flaw }

pub fn Generator.explain(self, unfit: Integer) -> Unfit {
  flaw: Flaw = match self {
    :lcg(_) => :no_full_period
    :binary_mcg(_) => :not_5_modulo_8
    :prime_mcg(prime) => :short_period(prime.period_of(unfit.magnitude))
  }

  Unfit { multiplier: unfit, flaw }
}
