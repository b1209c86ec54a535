// Finds the exact shortest vectors of a batch of multipliers, in every dimension.
import ./batch { Batch, Change, batch_size, max_groups }
import ./batch_search { Search }
import ./cascade { Cascade, Judge, Plan }
import ./digits { add_product, digit_at, places_for, reduce }
import ./lanes { Lanes, all_lanes, if_less, lane_count, where_less, zeros }
import ./lattice { Dimension }

// The vectors of one dimension. A vector's first nonzero coordinate is positive.
pub type Vectors {
  pub readonly dimension: Dimension,
  pub readonly size: Size,  // How many places each coordinate has.
  digits: List<Lanes>,      // By group, then by coordinate, and then by place.
  group_count: Size = 0,    // How many groups have been found so far.
}

pub inline fn Vectors.of_group(self, group: Int) -> edit [Lanes] {
  @digits[group * @dimension * @size..][..@dimension * @size]
}

pub inline fn Vectors.coordinate(self, group: Int, column: Int) -> [Lanes] {
  @digits[(group * @dimension + column) * @size..][..@size]
}

pub type Evidence {
  pub readonly plan: Plan,
  pub readonly multipliers: List<Lanes>,  // By group, and then by place.
  pub readonly vectors: List<Vectors>,    // From dimension 2 up.
  pub readonly found: u64 = 0,            // A bit for each multiplier that has all of its vectors.
}

pub inline fn Evidence.multiplier(self, group: Int) -> [Lanes] {
  @multipliers[group * @plan.digits.size..][..@plan.digits.size]
}

pub type Finder { cascade: Cascade, pub readonly evidence: Evidence }

pub fn Finder.new(plan: Plan) -> Finder {
  vectors = List.filled_by(plan.last_dimension - 1, at => {
    size = places_for(all_lanes(plan.best_squared_length(at + 2).sqrt()))
    Vectors { dimension: at + 2, size, digits: List.filled(max_groups * (at + 2) * size, zeros()) }
  })

  multipliers = List.filled(max_groups * plan.digits.size, zeros())
  Finder { cascade: Cascade(plan), evidence: Evidence { plan, multipliers, vectors } }
}

// Replaces the evidence by that for these multipliers, which have to fit. It leaves out any that
// floats can't be sure of, as where two vectors are equally short. The program stops if a vector
// isn't a nonzero solution of its congruence.
pub fn Finder.find(edit self, multipliers: [[u64]]) {
  require 0 < multipliers.size <= batch_size

  size = @evidence.plan.digits.size
  for at, limbs in multipliers {
    edit digits = @evidence.multipliers[at / lane_count * size..][..size]
    for place, edit digit in digits { digit.of[at % lane_count] = digit_at(limbs, place) }
    @cascade.first_batch().add(place => digits[place].of[at % lane_count])
  }

  @evidence.found = u64.max_value() >> (64 - multipliers.size)
  for edit vectors in @evidence.vectors { vectors.group_count = 0 }
  @cascade.finish(edit @evidence)
  for group in 0..multipliers.size.ceil_div(lane_count) {
    found = u8.wrap(@evidence.found >> (lane_count * group))
    if found & ~@evidence.solutions_in(group) != 0 { panic("left the lattice") }
  }
}

// Every candidate goes on, so each keeps its group and its lane.
Evidence is Judge {
  fn judge<n>(edit self, edit batch: Batch<n>, reduced: [Change<n>]) -> u64 {
    @record(batch, reduced)
    u64.max_value() >> (64 - batch.count)
  }
}

simd fn Evidence.record<n>(edit self, batch: Batch<n>, reduced: [Change<n>]) {
  edit vectors = @vectors[n - 2]
  for group, change in reduced {
    var search = Search.new<n, 1>(change.rounded, @plan.rounded * @plan.rounded)
    missed = ~search.find() & 0xff
    @found &= ~(missed <<% (lane_count * vectors.group_count))
    edit digits = vectors.of_group(vectors.group_count)
    batch.combine(group, search.best_weights, edit digits)
    make_positive(edit digits, vectors.size)
    vectors.group_count += 1
  }
}

// A number with balanced digits has the sign of their rounded sum.
inline fn make_positive(edit digits: [Lanes], size: Size) {
  var first = zeros()
  for start in reverse 0..digits.size by size {
    var total = zeros()
    for digit in digits[start..start + size] { total += digit }
    first = if_less(zeros(), total.abs(), total, first)
  }

  for edit digit in digits { digit = if_less(first, zeros(), -digit, digit) }
}

// Returns a bit for each lane of a group whose vectors are all nonzero and satisfy their
// congruences. This is exact, and doesn't depend on how they were found.
simd fn Evidence.solutions_in(self, group: Int) -> u8 {
  size = @plan.digits.size
  modulus = @plan.digits.map(digit => all_lanes(digit))

  // These are congruent to 1, a, a^2 and so on.
  var powers = List.filled(@plan.last_dimension * size, zeros())
  var sum = List.filled(2 * size + 2, zeros())
  powers[0] = all_lanes(1.0)
  powers[size..size + size].copy_from(@multiplier(group))
  for exponent in 2..@plan.last_dimension {
    sum.fill(zeros())
    add_product(edit sum, @multiplier(group), powers[(exponent - 1) * size..][..size])
    _ = reduce(edit sum, modulus, @plan.rounded)
    powers[exponent * size..][..size].copy_from(sum[..size])
  }

  var solutions: u64 = 0xff
  for vectors in @vectors {
    edit part = sum[..size + vectors.size + 2]
    part.fill(zeros())
    var weight = zeros()
    for column in 0..vectors.dimension {
      coordinate = vectors.coordinate(group, column)
      add_product(
        edit part,
        coordinate,
        powers[column * size..][..if column == 0 { 1 } else { size }],
      )
      for digit in coordinate { weight += digit.abs() }
    }

    _ = reduce(edit part, modulus, @plan.rounded)
    var left = zeros()
    for digit in part { left += digit.abs() }
    solutions &= where_less(zeros(), weight) & where_less(left, all_lanes(0.5))
  }

  u8(solutions)
}
