// Finds the primes of a number, by Pollard's rho method, if all but the largest are below 2^32.
import big { Nat }
import ./primes { divide, divides, is_one, is_probable_prime, power_mod, product_mod, small_primes }

// The search gave up on this composite factor.
pub data Unfactored { part: Nat }

// A number's primes, as far as they can be had without a search.
pub type Factoring { found: List<Nat>, unsplit: Nat? }

// `known` may have any primes.
pub fn Factoring.new(number: Nat, known: [Nat]) -> Factoring {
  require not number.is_zero()

  var found = List<Nat>(), rest = number
  divide_out(edit rest, known, edit found)
  divide_out(edit rest, small_primes, edit found)
  unsplit = if add_if_alone(rest, edit found) { none } else { some(rest) }
  Factoring { found, unsplit }
}

// If so, `finish` can take long, and can fail.
pub fn Factoring.needs_search(self) -> Bool { @unsplit is not none }

// Returns each prime of the number once, in ascending order.
pub fn Factoring.finish(take self) -> List<Nat> {
  if @unsplit is some(rest) { search(rest, 1, edit @found) }
  @found.sort_with((a, b) => a.compare(b) < 0)
  take @found
}

fn divide_out(edit number: Nat, primes: [Nat], edit found: List<Nat>) {
  for prime in primes {
    if divides(prime, number) {
      found.push(prime)
      number = without(number, prime)
    }
  }
}

// Divides out every prime that the number shares with `factor`, as often as it goes.
pub fn without(take number: Nat, factor: Nat) -> Nat {
  var shared = number.gcd(factor), rest = number
  while not is_one(shared) {
    rest = divide(rest, shared).quotient
    shared = rest.gcd(shared)
  }

  rest
}

// Adds the number's prime, if it has just one. Returns false if it has more, which takes a search.
fn add_if_alone(number: Nat, edit found: List<Nat>) -> Bool {
  if is_one(number) { return true }

  found.push(only_prime_of(number) else return false)
  true
}

// Adds the primes of a number that has more than one.
//
// One walk serves for all of the number, so that many primes take no longer than one. A factor that
// it finds is nearly always a prime, and otherwise needs a walk with another increment.
fn search(number: Nat, increment: u64, edit found: List<Nat>) {
  var rest = number, walk = Walk { increment: Nat.from_u64(increment) }
  loop {
    factor = walk.next_factor(rest) else fail Unfactored { part: rest }
    if not add_if_alone(factor, edit found) { search(factor, increment + 1, edit found) }
    rest = without(rest, factor)
    if add_if_alone(rest, edit found) { return }
  }
}

// Returns p if the number is a power of the prime p, which a walk couldn't find if it's large.
//
// Such a power n is 1 modulo p - 1, so p divides 2^(n - 1) - 1. The only primes whose squares are
// known to divide that too are 1093 and 3511, which are among the small ones.
fn only_prime_of(number: Nat) -> Nat? {
  if is_probable_prime(number) { return number }

  two = Nat.from_u64(2)
  base = number.gcd(distance(power_mod(two, number, number), two))
  if is_probable_prime(base) and is_one(without(number, base)) { base } else { none }
}

fn distance(a: Nat, b: Nat) -> Nat { a.checked_sub(b) else distance(b, a) }

// Modulo each prime p of a number, x -> x^2 + increment soon falls into a cycle. Then p divides the
// distance between two positions.
type Walk {
  increment: Nat,
  steps: Int = 0,
  position: Nat = Nat.from_u64(2),
  mark: Nat = Nat.from_u64(2),  // The position when `steps` was last a power of two.
}

// This finds any prime whose walk repeats within 2^20 steps. For one below 2^32, a random walk
// takes longer with a chance of under e^-128.
const max_steps = 1 << 21

// Returns a factor above 1, which may be the whole number. Later calls have to pass divisors of it.
fn Walk.next_factor(edit self, number: Nat) -> Nat? {
  while @steps < max_steps {
    // A stretch is long enough to pay for its gcd, and short enough to seldom find two primes.
    var product = Nat.from_u64(1)
    for _ in 0..=@steps / 128 {
      @position = product_mod(@position, @position, number).add(@increment)
      product = product_mod(product, distance(@position, @mark), number)
      @steps += 1
      if @steps.is_power_of_two() { @mark = @position }
    }

    factor = product.gcd(number)
    if not is_one(factor) { return factor }
  }

  none
}
