import ./helpers { nat, parse_nat }

pub fn primes_of(number: Nat, known: [Nat] = []) -> List<Nat> { Factoring(number, known).finish() }

fn product_of(factors: [Nat]) -> Nat {
  var product = Nat.from_u64(1)
  for factor in factors { product = product.mul(factor) }
  product
}

fn plain_primes(number: u64) -> List<Nat> {
  var found = List<Nat>(), rest = number, divisor: u64 = 2
  while divisor * divisor <= rest {
    if rest % divisor == 0 { found.push(Nat.from_u64(divisor)) }
    while rest % divisor == 0 { rest /= divisor }
    divisor += 1
  }

  if rest > 1 { found.push(Nat.from_u64(rest)) }
  found
}

test "factoring finds the primes that trial division does" (a: u16, b: u16, c: u16) {
  number = (u64(a) + 1) * (u64(b) + 1) * (u64(c) + 1)
  expect primes_of(Nat.from_u64(number)) == plain_primes(number)
}

// Their cycles are so short that a walk often closes two of them at once.
test "factoring parts primes that are just above the small ones" {
  primes = List.filled_by(300, at => Nat.from_u64(4096 + u64(at))).filter(is_probable_prime)
  expect primes_of(product_of(primes)) == primes
  for at, low in primes {
    for high in primes[at + 1..] { expect primes_of(low.pow(2).mul(high)) == [low, high] }
  }
}

test "factoring finds primes up to 2^32 and a largest one of any size, even if they're repeated" {
  primes = ["1093", "3511", "2^32-17", "2^32-5", "2^89-1"].map(text => parse_nat(text))
  (times, largest_times) = each((1, 1), (2, 2), (3, 5))
  number = product_of(primes[..4]).pow(times).mul(primes[4].pow(largest_times))
  expect primes_of(number) == primes
}

test "factoring gives up on two large primes, unless it's told one" {
  (six, low, high) = (nat(6), parse_nat("2^61-1"), parse_nat("2^64-59"))
  number = product_of([six, low, high])
  expect primes_of(number) fails Unfactored(left) and left.part == low.mul(high)
  for known in [[low, low], [high, nat(3)], [high, low]] {
    expect primes_of(number, known) == [nat(2), nat(3), low, high]
  }
}
