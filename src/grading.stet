// Tests one multiplier, a dimension at a time, and stops at the first that it fails.
import big { Integer }
import ./bar { Bar }
import ./basis { Basis, first_basis }
import ./lattice { Dimension, Vector, is_in_lattice, max_dimension, sum_of_squares, values }
import ./merit { Merit, Scale, squared_merit }
import ./quadratic { Point }
import ./reduction { reduce, reduced_rows }
import ./roots { Root, ratio }
import ./search { shortest_vector }
import ./shortest { confirms, is_least }

pub type Modulus = Integer where it.compare(Integer.from_int(2)) >= 0

// What every candidate is tested against.
pub type Criteria {
  pub readonly modulus: Modulus,
  pub readonly threshold: Bar,  // The least merit that's accepted.
  pub readonly last_dimension: Dimension,
  pub readonly scale: Scale,
}
  claim @scale.modulus == @modulus and @scale.brackets.size == @last_dimension - 1

// The threshold is 0, so every multiplier is accepted.
pub fn Criteria.new(modulus: Modulus, last_dimension: Dimension) -> Criteria {
  claim result.modulus == modulus and result.last_dimension == last_dimension
  claim result.threshold.square() == ratio(0, 1)

  Criteria { modulus, threshold: Bar.zero(), last_dimension, scale: Scale(modulus, last_dimension) }
}

pub fn Criteria.with_threshold(take self, threshold: Bar) -> Criteria {
  claim result.modulus == old @modulus and result.last_dimension == old @last_dimension
  claim result.threshold == threshold

  Criteria { ..self, threshold }
}

// The first places of a ranking are the ones that get used, so their vectors are confirmed as the
// shortest. That would take too long for more of them, or for a larger modulus.
const confirmed_places = 10
const max_confirmed_modulus = Integer.from_int(1).shl(1024)

fn can_confirm(modulus: Modulus) -> Bool { modulus.compare(max_confirmed_modulus) <= 0 }

pub fn needs_confirming(place: Int, modulus: Modulus) -> Bool {
  place <= confirmed_places and can_confirm(modulus)
}

// A multiplier that others have to be as good as, and the bar that it sets.
pub data Benchmark { graded: Accepted, bar: Bar }

// Every verdict will rest on the multiplier's merit, so that's confirmed.
pub fn Criteria.benchmark(self, multiplier: Integer) -> Benchmark {
  require not multiplier.negative, @threshold.is_zero()
  spec modulus = @modulus.value()

  // The bar is the worst merit of a vector from each of the multiplier's lattices that's tested,
  claim result.graded.multiplier == multiplier
    and result.graded.vectors.size == @last_dimension - 1
    and @are_passes(multiplier, result.graded.vectors)
    and is_worst(result.graded.worst, result.graded.vectors, modulus)
    and result.bar.square() == result.graded.worst.square(modulus)

  // and no other vector of theirs misses it. So the multiplier can't be rejected by its own merit.
  claim if modulus <= max_confirmed_modulus.value() {
    every dimension in 2..=@last_dimension {
      every vector: Point {
        if vector.of.size == dimension and is_in_lattice(vector.of, multiplier.value(), modulus) {
          result.bar.square()
            .is_at_most(squared_merit(sum_of_squares(vector.of), dimension, modulus))
        }
      }
    }
  }

  graded = if can_confirm(@modulus) {
    @confirm(multiplier)
  } else {
    :accepted(accepted) = @grade(multiplier) else panic("a merit is below 0")
    accepted
  }

  spec worst = graded.worst.square(modulus)
  prove every dimension in 2..=@last_dimension {
    every vector: Point {
      if @are_shortest(multiplier, graded.vectors)
          and vector.of.size == dimension
          and is_in_lattice(vector.of, multiplier.value(), modulus) {
        worst.is_at_most(squared_merit(sum_of_squares(vector.of), dimension, modulus))
      }
    }
  } by {
    least = graded.vectors[dimension - 2].squared_length.value()
    merit.longer_is_as_good(least, sum_of_squares(vector.of), dimension, modulus, worst)
  }

  Benchmark { bar: Bar.of_merit(graded.worst, @scale), graded }
}

// `vectors` has a shortest vector for each dimension from 2 up, and `worst` is their least merit.
pub data Accepted { multiplier: Integer, vectors: List<Vector>, worst: Merit }

// `vector` is a shortest vector of the first dimension that misses the threshold.
pub data Rejected { multiplier: Integer, vector: Vector }

pub type Verdict = accepted(Accepted) | rejected(Rejected)

// Whether a vector of this squared length has a merit of at least the threshold.
spec fn Criteria.is_met_at(self, squared_length: Int, t: Dimension) -> Bool {
  @threshold.square().is_at_most(squared_merit(squared_length, t, @modulus.value()))
}

spec fn Criteria.is_met_by(self, vector: Vector) -> Bool {
  @is_met_at(vector.squared_length.value(), vector.coordinates.size)
}

fn Criteria.passes(self, vector: Vector) -> Bool {
  proved require vector.coordinates.size <= @last_dimension
  claim result == @is_met_by(vector)

  @threshold.is_reached_by(vector.squared_length, vector.dimension(), @scale)
}

// Whether the vector shows that the multiplier misses the threshold in a dimension that's tested.
spec fn Criteria.is_failure(self, multiplier: Integer, vector: Vector) -> Bool {
  is_in_lattice(values(vector.coordinates), multiplier.value(), @modulus.value())
    and vector.coordinates.size <= @last_dimension
    and not @is_met_by(vector)
}

// Whether these are vectors of the multiplier's lattices in dimensions 2, 3 and so on, none of
// which misses the threshold.
spec fn Criteria.are_passes(self, multiplier: Integer, vectors: [Vector]) -> Bool {
  every at, vector in vectors {
    vector.coordinates.size == at + 2
      and is_in_lattice(values(vector.coordinates), multiplier.value(), @modulus.value())
      and @is_met_by(vector)
  }
}

spec fn squared_merit_of(vector: Vector, modulus: Int) -> Root {
  squared_merit(vector.squared_length.value(), vector.coordinates.size, modulus)
}

// Whether `worst` is the merit of one of the vectors, none of them has a lower one, and none before
// it has as low a one.
spec fn is_worst(worst: Merit, vectors: [Vector], modulus: Int) -> Bool {
  first = worst.dimension - 2
  first < vectors.size
    and vectors[first].squared_length == worst.squared_length
    and (every vector in vectors {
      worst.square(modulus).is_at_most(squared_merit_of(vector, modulus))
    })
    and every at in 0..first {
      worst.square(modulus).is_below(squared_merit_of(vectors[at], modulus))
    }
}

spec fn Criteria.are_shortest(self, multiplier: Integer, vectors: [Vector]) -> Bool {
  every at, vector in vectors {
    is_least(vector.squared_length.value(), at + 2, multiplier.value(), @modulus.value())
  }
}

// Whether it has a true shortest vector for each dimension, and the worst of their merits.
pub spec fn Criteria.is_confirmed(self, accepted: Accepted) -> Bool {
  accepted.vectors.size == @last_dimension - 1
    and @are_passes(accepted.multiplier, accepted.vectors)
    and @are_shortest(accepted.multiplier, accepted.vectors)
    and is_worst(accepted.worst, accepted.vectors, @modulus.value())
}

pub fn Criteria.grade(self, multiplier: Integer) -> Verdict {
  require not multiplier.negative

  // A rejection rests on a vector that's really in the lattice, and not on the search being right.
  claim if result is :rejected(rejected) {
    rejected.multiplier == multiplier and @is_failure(multiplier, rejected.vector)
  }

  claim if result is :accepted(accepted) {
    accepted.multiplier == multiplier
      and accepted.vectors.size == @last_dimension - 1
      and @are_passes(multiplier, accepted.vectors)
  }

  claim if result is :accepted(accepted) {
    is_worst(accepted.worst, accepted.vectors, @modulus.value())
  }

  // However long the multiplier is, the work is done on a number below the modulus.
  claim before first_basis(a, m) { a.value() < m.value() }
  claim before first_failure(_, _, a, _) { a.value() < @modulus.value() }

  var vectors = List<Vector>()
  remainder = remainder_of(multiplier, @modulus)
  basis = first_basis(remainder.magnitude, @modulus.magnitude)
  if first_failure(basis, self, remainder, edit vectors) is some(vector) {
    return :rejected(Rejected { multiplier, vector })
  }

  worst = worst_merit(vectors, @scale)
  :accepted(Accepted { multiplier, vectors, worst })
}

// Grades a multiplier that has been accepted, and checks exactly that each of its vectors is the
// shortest. The program stops if one isn't. This takes some tens of times as long as `grade`.
pub fn Criteria.confirm(self, multiplier: Integer) -> Accepted {
  require not multiplier.negative
  claim result.multiplier == multiplier and @is_confirmed(result)

  // No vector at all, in any dimension that's tested, has a merit below the threshold.
  claim every dimension in 2..=@last_dimension {
    every vector: Point {
      if vector.of.size == dimension
          and is_in_lattice(vector.of, multiplier.value(), @modulus.value()) {
        @is_met_at(sum_of_squares(vector.of), dimension)
      }
    }
  }

  // As in `grade`, the work is done on a number below the modulus.
  claim before first_basis(a, m) { a.value() < m.value() }
  claim before confirms(_, _, a, m) { a.value() < m.value() }

  :accepted(accepted) = @grade(multiplier) else panic("a listed multiplier misses the threshold")
  remainder = remainder_of(multiplier, @modulus)
  bases = reduced_rows(first_basis(remainder.magnitude, @modulus.magnitude), @last_dimension)
  for at, vector in accepted.vectors {
    invariant @are_shortest(multiplier, accepted.vectors[..at])

    if bases[at].size != at + 2
        or not confirms(bases[at], vector.squared_length, remainder, @modulus) {
      panic("a vector couldn't be confirmed as the shortest")
    }
  }

  prove every dimension in 2..=@last_dimension {
    every vector: Point {
      if vector.of.size == dimension
          and is_in_lattice(vector.of, multiplier.value(), @modulus.value()) {
        @is_met_at(sum_of_squares(vector.of), dimension)
      }
    }
  } by {
    least = accepted.vectors[dimension - 2].squared_length.value()
    length = sum_of_squares(vector.of)
    merit.longer_is_as_good(least, length, dimension, @modulus.value(), @threshold.square())
  }

  accepted
}

// A multiplier has the same lattices as its remainder.
fn remainder_of(multiplier: Integer, modulus: Modulus) -> Integer {
  claim 0 <= result.value() < modulus.value()
  claim every vector: Point {
    is_in_lattice(vector.of, result.value(), modulus.value())
      == is_in_lattice(vector.of, multiplier.value(), modulus.value())
  }

  remainder = (multiplier.div_rem_floor(modulus) else panic("no modulus")).remainder
  prove every vector: Point {
    is_in_lattice(vector.of, remainder.value(), modulus.value())
      == is_in_lattice(vector.of, multiplier.value(), modulus.value())
  } by {
    lattice.keeps_congruence(vector.of, remainder.value(), multiplier.value(), modulus.value())
  }

  remainder
}

// Tests dimension n and those after it, and adds the vector of each that passes to `passes`.
fn first_failure<n>(
  take basis: Basis<n>,
  criteria: Criteria,
  multiplier: Integer,
  edit passes: List<Vector>,
) -> Vector? {
  proved require passes.size == n - 2 and n <= criteria.last_dimension
  proved require criteria.are_passes(multiplier, passes)
  claim if result is some(vector) {
    criteria.is_failure(multiplier, vector)
  } else {
    passes.size == criteria.last_dimension - 1 and criteria.are_passes(multiplier, passes)
  }

  reduced = reduce(edit basis)
  vector = shortest_vector(basis, reduced.model, multiplier, criteria.modulus)
  if not criteria.passes(vector) { return vector }

  passes.push(vector)
  if n < max_dimension {
    if n < criteria.last_dimension {
      return first_failure(basis.extended(reduced.link), criteria, multiplier, edit passes)
    }
  }

  none
}

fn worst_merit(vectors: [Vector], scale: Scale) -> Merit {
  proved require every at, vector in vectors { vector.coordinates.size == at + 2 }
  spec modulus = scale.modulus.value()
  claim is_worst(result, vectors, modulus)

  var worst = merit_of(vectors[0], scale.modulus)
  for at in 1..vectors.size {
    invariant is_worst(worst, vectors[..at], modulus)

    next = merit_of(vectors[at], scale.modulus)
    if next.compare(worst, scale) < 0 {
      prove every vector in vectors[..at] {
        next.square(modulus).is_below(squared_merit_of(vector, modulus))
      } by {
        roots.is_transitive(
          next.square(modulus),
          worst.square(modulus),
          squared_merit_of(vector, modulus),
        )
      }

      worst = next
    }
  }

  worst
}

pub fn merit_of(vector: Vector, modulus: Integer) -> Merit {
  claim result.dimension == vector.coordinates.size
  claim result.squared_length == vector.squared_length

  Merit(vector.dimension(), vector.squared_length, modulus)
}
