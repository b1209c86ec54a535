// Finds the exact shortest vectors of a batch of multipliers, in every dimension.
import big { Integer }
import ./batch { Batch, Change, batch_size }
import ./batch_search { Search }
import ./cascade { Cascade, Judge, Plan }
import ./digits { bits_at, places_for, unit_of }
import ./evidence { Divisor, Evidence, Vectors }
import ./lanes { Lanes, all_lanes, if_less, lane_count, zeros }
import ./wholes { Wholes }

// What the search came up with for one group, before it's checked.
type Finds { vectors: List<Vectors> = [], found: u64 }

type Seeker {
  squared_modulus: F64,
  sizes: List<Size>,  // How many places a coordinate has, from dimension 2 up.
  groups: List<Finds> = [],
  done: List<Size> = [],  // For each dimension, how many groups have been searched.
}

pub type Finder {
  pub readonly plan: Plan,
  modulus: Divisor,
  cascade: Cascade,
  seeker: Seeker,
  pub readonly groups: List<Evidence> = [],  // A vector's first nonzero coordinate is positive.
}
  claim every group in @groups { group.modulus == @modulus.exact }

pub fn Finder.new(plan: Plan, modulus: Integer) -> Finder {
  claim result.modulus.exact == modulus

  sizes = List.filled_by(plan.last_dimension - 1, at => {
    places_for(all_lanes(plan.best_squared_length(at + 2).sqrt()))
  })

  seeker = Seeker { squared_modulus: plan.rounded * plan.rounded, sizes }
  Finder { plan, modulus: Divisor(modulus), cascade: Cascade(plan), seeker }
}

// Replaces the evidence by that for these multipliers, which have to fit. It leaves out any that
// floats can't be sure of, as where two vectors are equally short. The program stops if a vector
// isn't a nonzero solution of its congruence.
pub fn Finder.find(edit self, multipliers: [[u64]]) {
  require 0 < multipliers.size <= batch_size
  claim @modulus.exact == old @modulus.exact

  groups = multipliers.chunks(lane_count).map(group => digits_of(group, @plan.digits.size))
  for at in 0..multipliers.size {
    digits = groups[at / lane_count]
    @cascade.first_batch().add(place => F64(digits[place].of[at % lane_count]) * unit_of(place))
  }

  @seeker.groups =
    multipliers.chunks(lane_count).map(group => Finds { found: (u64(1) << group.size) - 1 })
  @seeker.done = List.filled(@seeker.sizes.size, 0)
  @cascade.finish(edit @seeker)

  @groups.clear()
  for at, multiplier in take groups {
    edit finds = @seeker.groups[at]
    @groups.push(
      Evidence.checked(multiplier, replace(edit finds.vectors, []), finds.found, @modulus)
    )
  }
}

fn digits_of(multipliers: [[u64]], size: Size) -> List<Wholes> {
  var digits = wholes.zero(size)
  for lane, limbs in multipliers {
    for place, edit digit in digits { digit.of[lane] = bits_at(limbs, place) }
  }

  digits
}

// Every candidate goes on, so each keeps its group and its lane.
Seeker is Judge {
  fn judge<n>(edit self, edit batch: Batch<n>, reduced: [Change<n>]) -> u64 {
    @record(batch, reduced)
    u64.max_value() >> (64 - batch.count)
  }
}

simd fn Seeker.record<n>(edit self, batch: Batch<n>, reduced: [Change<n>]) {
  size = @sizes[n - 2]
  var digits = List.filled(n * size, zeros())
  for group, change in reduced {
    edit finds = @groups[@done[n - 2]]
    var search = Search.new<n, 1>(change.rounded, @squared_modulus)
    finds.found &= search.find()
    batch.combine(group, search.best_weights, edit digits)
    make_positive(edit digits, size)
    finds.vectors.push(Vectors(coordinates_of(digits, size)))
    @done[n - 2] += 1
  }
}

// A number with balanced digits has the sign of their rounded sum.
inline fn make_positive(edit digits: [Lanes], size: Size) {
  var first = zeros()
  for start in reverse 0..digits.size by size {
    var total = zeros()
    for digit in digits[start..start + size] { total += digit }
    first = if_less(zeros(), total.abs(), total, first)
  }

  for edit digit in digits { digit = if_less(first, zeros(), -digit, digit) }
}

simd fn coordinates_of(digits: [Lanes], size: Size) -> List<List<Wholes>> {
  List.filled_by(digits.size / size, column => {
    List.filled_by(size, place => Wholes.of_floats(digits[column * size + place], place))
  })
}
