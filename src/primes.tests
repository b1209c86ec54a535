import ./helpers { parse_nat }

fn is_plain_prime(n: u64) -> Bool {
  for divisor in 2..=n.isqrt() {
    if n % divisor == 0 { return false }
  }

  n >= 2
}

test "the prime test tells primes from composites, with and without small factors" {
  first: u64 = each(0, 4099 * 4099 - 2500, (1 << 32) - 2500)
  for n in first..first + 5000 {
    expect is_probable_prime(Nat.from_u64(n)) == is_plain_prime(n)
  }
}

// The lists are A001262 and A217255 in the OEIS.
test "each half of the prime test is wrong about just the numbers that it's known to be" {
  var miller_rabin = List<u64>(), lucas = List<u64>()
  for half in 3..15_000 {
    n = 2 * u64(half) + 1
    if passes_miller_rabin(Nat.from_u64(n)) != is_plain_prime(n) { miller_rabin.push(n) }
    if passes_lucas(Nat.from_u64(n)) != is_plain_prime(n) { lucas.push(n) }
  }

  expect miller_rabin == [2047, 3277, 4033, 4681, 8321, 15841, 29341]
  expect lucas == [5459, 5777, 10877, 16109, 18971, 22499, 24569, 25199]
}

test "composites that pass Miller-Rabin are refused" {
  number = parse_nat(each("3825123056546413051", "3317044064679887385961981", "2^67-1", "2^128+1"))
  expect passes_miller_rabin(number) and not is_probable_prime(number)
}

test "large primes pass the prime test, and their squares don't" {
  prime = parse_nat(each("2^61-1", "2^64-59", "2^127-1", "2^128-159", "2^255-19", "2^1024-105"))
  expect is_probable_prime(prime)
  expect not is_probable_prime(prime.pow(2)) and not passes_lucas(prime.pow(2))
}
