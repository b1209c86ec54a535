import random
import ./batch { zero_strip }
import ./cascade { Plan }
import ./digits { digit_at }
import ./factoring { primes_of }
import ./helpers { whole }
import ./samples

// Runs x -> a x + c (mod m) from the seed, and returns the length of the cycle that it falls into.
fn plain_period(a: Int, c: Int, m: Int, seed: Int) -> Int {
  var x = seed
  for _ in 0..m { x = (a * x + c) % m }
  var y = (a * x + c) % m, period = 1
  while y != x { (y, period) = ((a * y + c) % m, period + 1) }
  period
}

test "an lcg's multiplier is fit just if the generator has the full period" {
  m = each(2..=150)
  generator = Generator.new_lcg(whole(m))
  expect generator.period() == whole(m) and generator.graded_modulus() == whole(m)
  for a in 0..=2 * m {
    for c in [1, m - 1] {
      expect generator.is_fit(whole(a)) == (plain_period(a, c, m, 0) == m)
    }
  }
}

test "an lcg needs every prime of a large modulus, however often it's repeated" {
  large = whole(1).shl(521).sub_int(1)
  generator = Generator.new_lcg(whole(3).pow(700).mul(large.pow(2)).shl(90))
  expect generator.is_fit(large.mul_int(12).add_int(1))
  expect not generator.is_fit(large.pow(2).mul_int(each(4, 6)).add_int(1))
  expect not generator.is_fit(whole(12).pow(700).add_int(1))
}

fn binary_mcg(bits: Size) -> Generator {
  Generator.new_binary_mcg(whole(1).shl(bits)) else panic("too small")
}

test "at a power of two, an mcg's fit multipliers give its period from any odd seed" {
  bits = each(3..=9)
  (m, generator) = (1 << bits, binary_mcg(bits))
  expect generator.period() == whole(m / 4) and generator.graded_modulus() == whole(m / 4)
  for a in 0..=2 * m {
    expect generator.is_fit(whole(a)) == (a % 8 == 5)
    if generator.is_fit(whole(a)) {
      for seed in 1..m by 2 { expect plain_period(a, 0, m, seed) == m / 4 }
    }
  }
}

fn prime_mcg(modulus: Integer) -> Generator {
  Generator.new_prime_mcg(modulus, primes_of(modulus.sub_int(1).magnitude))
}

test "at a prime, an mcg's multiplier is fit just if every nonzero seed has the period" {
  m = each(3, 5, 17, 37, 61)
  generator = prime_mcg(whole(m))
  expect generator.period() == whole(m - 1) and generator.graded_modulus() == whole(m)
  for a in 0..=2 * m {
    for seed in 1..m {
      expect generator.is_fit(whole(a)) == (plain_period(a, 0, m, seed) == m - 1)
    }
  }
}

fn expect_lanes_to_agree(generator: Generator, seed: u32, chosen: u64) {
  plan = Plan.of(generator.modulus(), 2) else panic("too large")
  var rng = random.new(seed), strips = List.filled(plan.digits.size, zero_strip<2>())
  var expected: u64 = 0
  for at in 0..batch_size {
    multiplier = samples.below(edit rng, plan.width)
    for place, edit strip in strips { strip[at] = digit_at(multiplier.magnitude.limbs, place) }
    if generator.is_fit(multiplier) { expected |= u64(1) << at }
  }

  expect generator.fit_lanes(strips, chosen) == expected & chosen
  expect generator.fit_lanes(strips, ~chosen) == expected & ~chosen
}

test "lanes are fit just if their multipliers are" (seed: u32, chosen: u64) {
  moduli = [whole(2), whole(4), whole(1).shl(256), whole(3).pow(80).mul_int(2), whole(10).pow(30)]
  for modulus in moduli {
    expect_lanes_to_agree(Generator.new_lcg(modulus), seed, chosen)
  }

  expect_lanes_to_agree(Generator.new_lcg(whole(3).pow(161)), seed, chosen)
  for bits in [3, 128] { expect_lanes_to_agree(binary_mcg(bits), seed, chosen) }
  for bits in [2, 61] {
    expect_lanes_to_agree(prime_mcg(whole(1).shl(bits).sub_int(1)), seed, chosen)
  }
}
