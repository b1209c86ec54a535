import ./factoring { primes_of }
import ./helpers { nat, stops }
import ./primes { small_primes }

// How many different values the generator goes on to visit.
fn plain_period(a: Int, m: Int) -> Int {
  var seen = Set<Int>(), x = a % m
  while not seen.has(x) {
    seen.add(x)
    x = a * x % m
  }

  seen.size
}

test "periods are those of running the generator" {
  prime = small_primes[each(1..60)]
  m = Int(prime.to_u64() else panic("not small"))
  modulus = PrimeModulus(prime, primes_of(one_below(prime)))
  for a in 0..=2 * m {
    expect modulus.period_of(nat(a)) == nat(plain_period(a, m))
    expect modulus.has_full_period(nat(a)) == (plain_period(a, m) == m - 1)
  }
}

// 43 has the full period, so its nth power has an nth of that, if n divides it.
test "each prime of a large period is noticed" {
  prime = one_below(nat(1).shl(127))
  primes = primes_of(one_below(prime))
  modulus = PrimeModulus(prime, primes)
  expect primes.size == 12 and modulus.has_full_period(nat(43))
  for n in primes + [nat(9), nat(27), nat(2 * 49)] {
    multiplier = power_mod(nat(43), n, prime)
    expect not modulus.has_full_period(multiplier)
    expect modulus.period_of(multiplier).mul(n) == one_below(prime)
  }
}

test "setting up a prime modulus stops if a prime of M-1 is missing, or doesn't belong" {
  primes: List<Int> = each([2, 3, 5], [2, 3], [3, 5], [2, 3, 5, 7])
  is_stopped = stops(() => { _ = PrimeModulus(nat(61), primes.map(nat)) })

  expect is_stopped == (primes != [2, 3, 5])
}
