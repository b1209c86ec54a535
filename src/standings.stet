// The order of the candidates that were accepted.
//
// Each has a rounded merit. Those settle most of the order, and candidates that they can't tell
// apart are graded exactly.
part proofs/standings

import big { Integer }
import parallel
import sorted/numbers { sort_u64s }
import ./batch_search { tolerance }
import ./entrants { Entrant, Entrants, Standing, standing_of }
import ./floats { value_at }
import ./grading { Accepted, Criteria }
import ./merit { Merit }
import ./roots { Root }

pub type Standings {
  pub readonly entrants: Entrants,
  keys: List<u64> = [],         // One for each screened candidate,
  graded_keys: List<u64> = [],  // and for each graded one.
}
  claim @keys.size == @entrants.screened_count and @graded_keys.size == @entrants.graded.size

// A better merit has a lower key.
fn key_of(squared_merit: F64) -> u64 { ~squared_merit.bits() }

// The claims allow a rounded squared merit to be off by this many steps from float to float. That's
// at least 2^-31 of itself, and more for a large modulus.
spec fn allowed_error(criteria: Criteria) -> Int {
  (1 << 22) + 9000 * big.bit_size(criteria.modulus.magnitude.value())
}

spec fn is_near(key: u64, merit: Root, error: Int) -> Bool {
  value_at(~key - error).is_at_most(merit) and merit.is_at_most(value_at(~key + error))
}

spec fn are_near(keys: [u64], entrants: Entrants, criteria: Criteria) -> Bool {
  every number, key in keys {
    is_near(key, entrants.standing(number, criteria).merit, allowed_error(criteria))
  }
}

// Whether each candidate's rounded merit is near its exact one. The claims about the order only
// hold if so.
pub spec fn Standings.is_accurate(self, criteria: Criteria) -> Bool {
  are_near(@keys + @graded_keys, @entrants, criteria)
}

// Whether `order` has each candidate's number once, and none of the first `count` is outranked by
// one that comes after it.
pub spec fn is_ranked(order: [u64], count: Int, entrants: Entrants, criteria: Criteria) -> Bool {
  every i in 0..min(count, order.size) {
    every j in i + 1..order.size {
      not entrants.standing(order[j], criteria).outranks(entrants.standing(order[i], criteria))
    }
  }
}

// Whether the list has each number from 0 up to its size, and so has none twice.
pub spec fn has_each_once(order: [u64]) -> Bool {
  (every number in order { number < order.size }) and every number in 0..order.size {
    any listed in order { listed == number }
  }
}

pub fn Standings.new(limb_count: Size) -> Standings { Standings { entrants: Entrants(limb_count) } }

pub fn Standings.size(self) -> Size { @entrants.size() }

pub fn Standings.add_screened(edit self, multipliers: [u64], squared_merits: [F64]) {
  @entrants.add_screened(multipliers, squared_merits.size)
  for squared_merit in squared_merits { @keys.push(key_of(squared_merit)) }
}

pub fn Standings.add_graded(edit self, take accepted: Accepted) {
  @graded_keys.push(key_of(accepted.worst.rounded().powi(2)))
  @entrants.add_graded(accepted)
}

pub fn Standings.append(edit self, take other: Standings) {
  @keys.extend(other.keys)
  @graded_keys.extend(other.graded_keys)
  @entrants.append(take other.entrants)
}

// Keeps only the best `count`, and returns a *floor*: a squared merit that none of those is below.
pub fn Standings.trim(edit self, count: Size, criteria: Criteria) -> F64 {
  require 0 < count <= @size()
  spec before = old @entrants
  spec was_accurate = (old self).is_accurate(criteria)
  claim @size() == count
  claim if was_accurate { @is_accurate(criteria) }

  // A candidate is only dropped if it outranks none of those that are kept.
  claim if was_accurate {
    every number in 0..before.size() {
      (any kept in 0..count {
        @entrants.standing(kept, criteria) == before.standing(number, criteria)
      })
        or every kept in 0..count {
          not before.standing(number, criteria).outranks(@entrants.standing(kept, criteria))
        }
    }
  }

  claim if was_accurate {
    every kept in 0..count {
      value_at(result.bits()).is_at_most(@entrants.standing(kept, criteria).merit)
    }
  }

  keys = @keys + @graded_keys
  order = best_first(@entrants, keys, count, criteria)
  var numbers = copy order[..count]
  sort_u64s(edit numbers)

  entrants = @entrants.only(numbers)
  kept_keys = numbers.map(number => keys[Int(number)])
  (first, rest) = (kept_keys[..entrants.screened_count], kept_keys[entrants.screened_count..])
  self = Standings { entrants, keys: first, graded_keys: rest }
  floor_of(kept_keys, @entrants, criteria)
}

fn floor_of(keys: [u64], entrants: Entrants, criteria: Criteria) -> F64 {
  claim if are_near(keys, entrants, criteria) {
    every number in 0..keys.size {
      value_at(result.bits()).is_at_most(entrants.standing(number, criteria).merit)
    }
  }

  last_key = keys.max() else panic("no keys")
  steps = max(Int(~last_key) - merit_error_steps(criteria), 0)
  floor = F64.from_bits(u64(steps))
  if floor.bits() != steps { panic("a merit isn't a number") }

  prove every number, key in keys {
    if is_near(key, entrants.standing(number, criteria).merit, allowed_error(criteria)) {
      value_at(steps).is_at_most(entrants.standing(number, criteria).merit)
    }
  } by {
    is_above(steps, ~key - allowed_error(criteria), entrants.standing(number, criteria).merit)
  }

  floor
}

// These errors are counted in steps from one float to the next. Each step is a fraction of at least
// 2^-53, so this many cover the sieve's tolerance twice over.
const sieve_error_steps = (2.0 * tolerance).ldexp(53).to_int_clamped()

// A graded candidate's merit comes from a few roundings of logarithms up to twice the modulus's bit
// length. This is hundreds of times what those can add up to.
const error_steps_per_modulus_bit = 9000

// A rounded squared merit is within this many steps of the exact one, whichever way it came.
fn merit_error_steps(criteria: Criteria) -> Int {
  claim result >= allowed_error(criteria)

  sieve_error_steps + error_steps_per_modulus_bit * criteria.modulus.magnitude.bit_length()
}

// Returns the candidates' numbers, in the memory that held their keys. It begins with the best
// `count`, best first.
fn best_first(
  entrants: Entrants,
  take keys: List<u64>,
  count: Size,
  criteria: Criteria,
) -> List<u64> {
  require count <= keys.size
  claim result.size == (old keys).size and has_each_once(result)
  claim if are_near(old keys, entrants, criteria) { is_ranked(result, count, entrants, criteria) }

  spec given = keys
  var order = keys
  mask = sort_with_numbers(edit order)
  gap = 2 * u64(merit_error_steps(criteria)) + 2 * mask
  runs = close_runs(order, count, gap)
  spec tagged = order
  for edit key in order { key &= mask }

  spec rough = order
  spec is_accurate = are_near(given, entrants, criteria)
  prove has_each_once(rough)
  prove every at in 0..=rough.size {
    if is_accurate and has_gap_at(tagged, at, gap) { is_parted_at(rough, at, entrants, criteria) }
  } by {
    gap_parts(given, tagged, mask, gap, rough, at, entrants, criteria)
  }

  in_order = parallel.filled_by(
    runs.size,
    at => exact_order(order[runs[at].from..runs[at].to], entrants, criteria),
  )
  for at, run in runs {
    spec done = end_of(runs, at)

    // Those before `done` are in their final places, and the rest are as the sort left them.
    invariant if is_accurate { is_ranked(order, done, entrants, criteria) }
    invariant every i in done..order.size { order[i] == rough[i] }

    spec before = order
    order[run.from..run.to].copy_from(in_order[at])
    proof {
      keeps_each(before, order, run, in_order[at])
      if is_accurate {
        ranks_up_to(before, rough, done, run.from, entrants, criteria)
        ranks_run(before, order, rough, run, in_order[at], entrants, criteria)
      }
    }
  }

  proof if is_accurate {
    ranks_up_to(order, rough, end_of(runs, runs.size), count, entrants, criteria)
  }

  order
}

// Each key's lowest bits give way to its number, so that plain integers can be sorted. Returns a
// mask of those bits.
fn sort_with_numbers(edit keys: List<u64>) -> u64 {
  claim keys.size == (old keys).size and are_numbered(keys, old keys, result)
  claim every number in 0..keys.size {
    any key in keys { (key & result) == number }
  }

  mask = (u64(1) << keys.size.bit_width()) - 1

  // Every number fits in the mask, which has no gaps.
  prove keys.size <= mask and mask & (mask + 1) == 0
  for number, edit key in keys { key = numbered(key, u64(number), mask) }

  prove every i in 0..keys.size {
    (keys[i] & mask) == i and -Int(mask) <= keys[i] - (old keys)[i] <= mask
  }

  sort_u64s(edit keys)
  mask
}

inline fn numbered(key: u64, number: u64, mask: u64) -> u64 {
  claim if number <= mask and mask & (mask +% 1) == 0 {
    (result & mask) == number and -Int(mask) <= result - key <= mask
  }

  (key & ~mask) | number
}

data Run { from: Size, to: Size }

spec fn has_gap_at(keys: [u64], at: Int, gap: Int) -> Bool {
  at <= 0 or at >= keys.size or keys[at] - keys[at - 1] > gap
}

spec fn end_of(runs: [Run], count: Int) -> Int {
  if 0 < count <= runs.size { runs[count - 1].to } else { 0 }
}

// Returns the runs of keys that are within `gap` of the next, as far as the first `count` reach.
fn close_runs(keys: [u64], count: Size, gap: u64) -> List<Run> {
  require count <= keys.size
  claim every at, run in result {
    end_of(result, at) <= run.from < run.to <= keys.size
      and has_gap_at(keys, run.to, gap)
      and every between in end_of(result, at)..=run.from { has_gap_at(keys, between, gap) }
  }

  claim every after in end_of(result, result.size)..=count { has_gap_at(keys, after, gap) }

  var runs = List<Run>(), start: Size = 0
  while start < count {
    invariant end_of(runs, runs.size) <= start <= keys.size
    invariant every after in end_of(runs, runs.size)..=start { has_gap_at(keys, after, gap) }

    var end = start + 1
    while end < keys.size and keys[end] - keys[end - 1] <= gap { end += 1 }
    if end - start > 1 { runs.push(Run { from: start, to: end }) }
    start = end
  }

  runs
}

type Rival { number: u64, multiplier: Integer, worst: Merit }

fn exact_order(numbers: [u64], entrants: Entrants, criteria: Criteria) -> List<u64> {
  claim result.size == numbers.size
  claim every number in numbers { result.has(number) }
  claim every number in result { numbers.has(number) }
  claim is_ranked(result, result.size, entrants, criteria)

  var rivals = parallel.filled_by(numbers.size, at => rival(numbers[at], entrants, criteria))
  prove every at, one in rivals {
    one.number == numbers[at] and one.standing(criteria) == entrants.standing(one.number, criteria)
  }

  rivals.sort_with((a, b) => outranks(a, b, criteria))
  prove every one in rivals {
    one.standing(criteria) == entrants.standing(one.number, criteria)
  }

  if not are_in_order(rivals, criteria) { panic("a sort left rivals out of order") }
  rivals.map(one => one.number)
}

// The sort's own claim needs every comparison to return, and one of long integers may run out of
// memory. So its result is checked.
fn are_in_order(rivals: [Rival], criteria: Criteria) -> Bool {
  claim if result { is_descending(rivals, rivals.size, criteria) }

  for at in 1..rivals.size {
    invariant is_descending(rivals, at, criteria)

    if outranks(rivals[at], rivals[at - 1], criteria) { return false }
    prove every i in 0..at {
      not rivals[at].standing(criteria).outranks(rivals[i].standing(criteria))
    } by {
      ranks_weakly(
        rivals[at].standing(criteria),
        rivals[at - 1].standing(criteria),
        rivals[i].standing(criteria),
      )
    }
  }

  true
}

spec fn is_descending(rivals: [Rival], count: Int, criteria: Criteria) -> Bool {
  every j in 0..min(count, rivals.size) {
    every i in 0..j {
      not rivals[j].standing(criteria).outranks(rivals[i].standing(criteria))
    }
  }
}

spec fn Rival.standing(self, criteria: Criteria) -> Standing {
  standing_of(@multiplier, @worst, criteria)
}

fn rival(number: u64, entrants: Entrants, criteria: Criteria) -> Rival {
  claim result.number == number
  claim result.standing(criteria) == entrants.standing(number, criteria)

  Accepted { multiplier, worst, .. } = entrants.get(Int(number)).evidence(criteria)
  Rival { number, multiplier, worst }
}

fn outranks(a: Rival, b: Rival, criteria: Criteria) -> Bool {
  claim result == a.standing(criteria).outranks(b.standing(criteria))

  order = a.worst.compare(b.worst, criteria.scale)
  if order == 0 { a.multiplier.compare(b.multiplier) < 0 } else { order > 0 }
}

// The candidates to list are the first `count` of the order.
pub type Listing { pub readonly entrants: Entrants, pub readonly order: List<u64>, count: Size }

pub fn Standings.into_listing(take self, count: Size, criteria: Criteria) -> Listing {
  require count <= @size()
  claim result.size() == count and identical(result.entrants, old @entrants)
  claim result.order.size == result.entrants.size() and has_each_once(result.order)
  claim if (old self).is_accurate(criteria) {
    is_ranked(result.order, count, result.entrants, criteria)
  }

  Standings { entrants, keys, graded_keys } = take self
  order = best_first(entrants, keys + graded_keys, count, criteria)
  Listing { entrants, order, count }
}

pub fn Listing.size(self) -> Size { @count }

pub fn Listing.entrant(self, at: Int) -> Entrant {
  require 0 <= at < @count
  claim every criteria: Criteria {
    result.standing(criteria) == @entrants.standing(@order[at], criteria)
  }

  @entrants.get(Int(@order[at]))
}
