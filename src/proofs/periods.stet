part of periods

// Whole periods make no difference.
proof fn skips_periods(a: Int, m: Int, period: Int, count: Int, rest: Int) {
  require a >= 0, m > 1, period >= 0, count >= 0, rest >= 0, returns_after(a, m, period)
  claim big.power(a, period * count + rest) % m == big.power(a, rest) % m
  decreases count

  if count > 0 {
    fewer = period * (count - 1) + rest
    skips_periods(a, m, period, count - 1, rest)
    big.exponents_add(a, period, fewer)
  }
}

proof fn remainder_of_product(x: Int, y: Int, m: Int) {
  require x >= 0, y >= 0, m > 0
  claim x * y % m == (x % m) * (y % m) % m
}

spec fn survives_fractions(a: Int, m: Int) -> Bool {
  every prime in 2..m {
    if is_prime(prime) and (m - 1) % prime == 0 { not returns_after(a, m, (m - 1) / prime) }
  }
}

// By Euclid's algorithm, a short period leads to one that divides m - 1, and so to a fraction.
proof fn no_early_return(a: Int, m: Int, steps: Int) {
  require a >= 0, 0 < steps < m - 1, returns_after(a, m, m - 1), survives_fractions(a, m)
  claim not returns_after(a, m, steps)
  decreases steps

  if returns_after(a, m, steps) {
    (count, rest) = ((m - 1) / steps, (m - 1) % steps)
    skips_periods(a, m, steps, count, rest)
    if rest > 0 {
      no_early_return(a, m, rest)
    } else {
      primes.has_a_prime(count)
      prime = primes.least_prime(count)
      big.division_is_unique(m - 1, prime, steps * (count / prime), 0)
      skips_periods(a, m, steps, count / prime, 0)
    }
  }
}

// Modulo a prime, the only square roots of 1 are 1 and -1.
proof fn halfway(a: Int, m: Int) {
  require a >= 0, m > 2, m % 2 == 1

  spec root = big.power(a, (m - 1) / 2) % m
  claim if root == m - 1 { returns_after(a, m, m - 1) }
  claim if is_prime(m) and returns_after(a, m, m - 1) { root == 1 or root == m - 1 }

  half = (m - 1) / 2
  big.exponents_add(a, half, half)
  remainder_of_product(big.power(a, half), big.power(a, half), m)
  big.division_is_unique((m - 1) * (m - 1), m, m - 2, 1)
  if is_prime(m) and root * root % m == 1 { primes.divides_a_factor(m, root - 1, root + 1) }
}

proof fn same_powers(a: Int, m: Int, exponent: Int) {
  require a >= 0, m > 0, exponent >= 0
  claim big.power(a % m, exponent) % m == big.power(a, exponent) % m
}

// Lucas's test.
proof fn tests_suffice(a: Int, m: Int, fractions: [Nat]) {
  require a >= 0, m > 2, m % 2 == 1, are_fractions(fractions, m - 1)

  spec passes = big.power(a % m, (m - 1) / 2) % m == m - 1
    and every fraction in fractions { not returns_after(a % m, m, fraction.value()) }
  claim if passes { has_period(a, m, m - 1) }
  claim if is_prime(m) and has_period(a, m, m - 1) { passes }

  halfway(a, m)
  same_powers(a, m, (m - 1) / 2)
  prove every fraction in fractions {
    returns_after(a % m, m, fraction.value()) == returns_after(a, m, fraction.value())
  }

  if passes {
    prove every steps in 1..m - 1 { not returns_after(a, m, steps) } by {
      no_early_return(a, m, steps)
    }
  }
}

// Whether there's a fraction for each odd prime of the product.
spec fn covers(fractions: [Nat], longest: Int, product: Int) -> Bool {
  every prime in 3..=longest {
    if is_prime(prime) and product % prime == 0 {
      any fraction in fractions { fraction.value() == longest / prime }
    }
  }
}

proof fn covers_another(earlier: [Nat], later: [Nat], longest: Int, product: Int, next: Int) {
  require product >= 0, is_prime(next), covers(earlier, longest, product)
  require earlier.size <= later.size, later[..earlier.size] == earlier
  require next % 2 == 0 or (later.size > 0 and later[later.size - 1].value() == longest / next)
  claim covers(later, longest, product * next)

  prove every prime in 3..=longest {
    if is_prime(prime) and product * next % prime == 0 {
      any fraction in later { fraction.value() == longest / prime }
    }
  } by {
    primes.divides_a_factor(prime, product, next)
  }
}
