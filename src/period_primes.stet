// Gets the primes of M-1 for an mcg with a prime modulus: those that --factors supplies, which are
// checked, and the rest by a search.
import big { Nat }
import io
import ./factoring { Factoring, Unfactored }
import ./numbers { parse_whole }
import ./primes { divides, is_probable_prime }
import ./problem { Problem }

// For a modulus up to 2^1024, the search takes a few seconds at most, and isn't announced.
const max_quiet_bits = 1024

const search_notice = "spectral: searching for large primes of M-1, which may take minutes. "
  + "--factors can shorten the search"

// `lists` are the values that were given to --factors.
pub fn find(period: Nat, lists: [Text]) -> List<Nat> {
  factoring = Factoring(period, supplied_primes(period, lists))
  if factoring.needs_search() and period.bit_length() > max_quiet_bits {
    io.print_error(search_notice)
  }

  factoring.finish() catch Unfactored(left) { fail Problem.too_few_factors(left.part) }
}

fn supplied_primes(period: Nat, lists: [Text]) -> List<Nat> {
  var primes = List<Nat>()
  for list in lists {
    for text in list.split(',') {
      factor = (parse_whole(text) else fail Problem.bad_factor(text)).magnitude
      if primes.has(factor) { continue }
      if not divides(factor, period) or not is_probable_prime(factor) {
        fail Problem.wrong_factor(text)
      }

      primes.push(factor)
    }
  }

  primes
}
