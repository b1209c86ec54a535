// The candidates that were accepted, and their order.
//
// One that the sieve accepted is kept as just its multiplier and a rounded merit. Rounded merits
// settle most of the order, and candidates that they can't tell apart are graded exactly.
import big { Integer, Nat }
import parallel
import sorted/numbers { sort_u64s }
import ./batch_search { tolerance }
import ./grading { Accepted, Criteria }
import ./merit { Merit, Scale }

// Candidates are numbered from 0, with the screened ones before the graded ones.
pub type Standings {
  limb_count: Int where it > 0,
  multipliers: List<u64> = [],  // `limb_count` limbs for each screened candidate.
  keys: List<u64> = [],         // One for each screened candidate.
  graded: List<Accepted> = [],
}

// A better merit has a lower key.
fn key_of(squared_merit: F64) -> u64 { ~squared_merit.bits() }

fn squared_merit_of(key: u64) -> F64 { F64.from_bits(~key) }

pub fn Standings.new(limb_count: Size) -> Standings { Standings { limb_count } }

pub fn Standings.size(self) -> Size { @screened_count() + @graded.size }

fn Standings.screened_count(self) -> Size { @multipliers.size / @limb_count }

pub fn Standings.add_screened(edit self, multipliers: [u64], squared_merits: [F64]) {
  require multipliers.size == @limb_count * squared_merits.size

  @multipliers.extend(multipliers)
  for squared_merit in squared_merits { @keys.push(key_of(squared_merit)) }
}

pub fn Standings.add_graded(edit self, take accepted: Accepted) { @graded.push(accepted) }

pub fn Standings.append(edit self, take other: Standings) {
  @multipliers.extend(other.multipliers)
  @keys.extend(other.keys)
  @graded.append(take other.graded)
}

// Keeps only the best `count`. Returns a squared merit that each of those is surely above.
pub fn Standings.trim(edit self, count: Size, criteria: Criteria) -> F64 {
  require 0 < count <= @size()

  var kept = Standings(@limb_count), last_key: u64 = 0
  for number in @best_numbers(copy @keys, count, criteria) {
    match @entrant(number) {
      :screened(limbs) => kept.add_screened(limbs, [squared_merit_of(@keys[Int(number)])])
      :graded(accepted) => kept.add_graded(accepted)
    }
  }

  for key in kept.with_graded_keys(copy kept.keys) { last_key = max(last_key, key) }
  self = kept
  squared_merit_of(last_key) * (1.0 - doubt(criteria))
}

// Rounded squared merits that differ by more than this fraction are in the right order. The second
// term is for a graded candidate's. Its logarithm comes from a few roundings of numbers up to twice
// the modulus's bit length, and this is hundreds of times what those can add up to.
fn doubt(criteria: Criteria) -> F64 {
  4.0 * tolerance + F64(criteria.modulus.magnitude.bit_length()) * 2e-12
}

fn Standings.with_graded_keys(self, take keys: List<u64>) -> List<u64> {
  for accepted in @graded { keys.push(key_of(accepted.worst.rounded().powi(2))) }
  keys
}

// Returns the numbers of the best `count`, best first, in the memory that held the keys.
fn Standings.best_numbers(
  self,
  take keys: List<u64>,
  count: Size,
  criteria: Criteria,
) -> List<u64> {
  require count <= keys.size + @graded.size
  claim result.size == count

  // Each key's lowest bits give way to its number, so that plain integers can be sorted.
  var order = @with_graded_keys(keys)
  mask = (u64(1) << order.size.bit_width()) - 1
  for number, edit key in order { key = (key & ~mask) | u64(number) }
  sort_u64s(edit order)

  // A float's next one up is larger by a fraction of at least 2^-53.
  gap = u64(doubt(criteria).ldexp(53).to_int() else panic("too much doubt")) + 2 * mask
  var close_runs = List<(Size, Size)>(), start: Size = 0
  while start < count {
    var end = start + 1
    while end < order.size and order[end] - order[end - 1] <= gap { end += 1 }
    if end - start > 1 { close_runs.push((start, end)) }
    start = end
  }

  for edit key in order { key &= mask }
  in_order = parallel.map(close_runs, ((from, to)) => @exact_order(order[from..to], criteria))
  for at, (from, to) in close_runs { order[from..to].copy_from(in_order[at]) }
  order.truncate(count)
  order
}

type Rival { number: u64, multiplier: Integer, worst: Merit }

fn Standings.exact_order(self, numbers: [u64], criteria: Criteria) -> List<u64> {
  var rivals = parallel.map(numbers, number => {
    Accepted { multiplier, worst, .. } = @entrant(number).evidence(criteria)
    Rival { number, multiplier, worst }
  })

  rivals.sort_with((a, b) => outranks(a, b, criteria.scale))
  rivals.map(rival => rival.number)
}

// A tie goes to the smaller multiplier, so that the order of the input doesn't matter.
fn outranks(a: Rival, b: Rival, scale: Scale) -> Bool {
  order = a.worst.compare(b.worst, scale)
  if order == 0 { a.multiplier.compare(b.multiplier) < 0 } else { order > 0 }
}

pub type Entrant = screened([u64]) | graded(read Accepted)

fn Standings.entrant(self, number: u64) -> Entrant {
  at = Int(number)
  if at >= @screened_count() { return :graded(@graded[at - @screened_count()]) }
  :screened(@multipliers[at * @limb_count..][..@limb_count])
}

pub fn Entrant.evidence(self, criteria: Criteria) -> Accepted {
  match self {
    :graded(accepted) => accepted
    :screened(limbs) => match criteria.grade(Nat.from_limbs(limbs).to_integer()) {
      :accepted(accepted) => accepted
      :rejected(_) => panic("the sieve passed a multiplier that misses the threshold")
    }
  }
}

// The candidates to list, best first.
pub type Listing { standings: Standings, numbers: List<u64> }

pub fn Standings.into_listing(take self, count: Size, criteria: Criteria) -> Listing {
  require count <= @size()
  claim result.size() == count

  keys = replace(edit @keys, [])
  numbers = @best_numbers(keys, count, criteria)
  Listing { standings: self, numbers }
}

pub fn Listing.size(self) -> Size { @numbers.size }

pub fn Listing.entrant(self, at: Int) -> Entrant { @standings.entrant(@numbers[at]) }
