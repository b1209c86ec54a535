// Finds a shortest vector of a reduced basis. Floats rule out the combinations of rows that are
// clearly too long, and exact arithmetic chooses among the rest.
import big { Integer }
import ./basis { Basis }
import ./lattice { Vector }
import ./model { Model }
import ./reduction { whole_row }

// A combination is kept if its squared length is within this factor of the least in the model.
//
// Why that can't lose the shortest vector: the model is exact for rows that are each off by under
// 2^-41 of their length, counting their noise, so a combination's length is off by under 2^-41 of
// the sum of |weight| * |row|. In a reduced model each squared height is at least 0.48 of the one
// before, and |mu| <= 0.51 wherever it's above the noise. For 8 rows, that keeps the sum under 2^13
// times the combination's own length. So squared lengths are right to 2^-27, and two of them can be
// out of order by only 2^-26. Rows that are pictured at a smaller scale than the first have heights
// far above its length, in the model and in fact, so no short vector uses them.
const slack = 1.0 + (1.0).ldexp(-20)

// `model` has to be the one that `reduce` returned for this basis. The vector's first nonzero
// coordinate is positive.
pub fn shortest_vector<n>(
  basis: Basis<n>,
  model: Model<n>,
  multiplier: Integer,
  modulus: Integer,
) -> Vector {
  claim result.coordinates.size == n
  claim lattice.is_in_lattice(
    lattice.values(result.coordinates),
    multiplier.value(),
    modulus.value(),
  )

  var search = Search<n> { weights: [0.0; n], bound: model.squared_heights[0] * slack, found: [] }
  search.descend(model, n - 1, 0.0)

  var shortest: Vector? = none
  for contender in search.found {
    if contender.squared_length > search.bound { continue }

    coordinates = with_positive_sign(basis.combination(whole_row(contender.weights)))
    vector = Vector.checked(coordinates, multiplier, modulus) else panic("left the lattice")
    if shortest is some(best) and best.squared_length.compare(vector.squared_length) <= 0 {
      continue
    }

    shortest = vector
  }

  shortest else panic("the search missed even the first row")
}

type Contender<n> { weights: [F64; n], squared_length: F64 }

type Search<n> {
  weights: [F64; n],  // The whole multiples of the rows that are being tried.
  bound: F64,
  found: List<Contender<n>>,
}

// Tries each weight for row k that keeps within the bound. The later rows' weights are chosen, and
// `spent` is the squared length of their sum's part that's perpendicular to rows 0 to k.
fn Search.descend(edit self, model: Model<n>, k: Int, spent: F64) {
  var center = 0.0
  for later in k + 1..n { center -= @weights[later] * model.mu[later][k] }

  // A vector and its negative are equally short, so the last nonzero weight is kept positive.
  if spent == 0.0 {
    @sweep(model, k, spent, center, first: if k == 0 { 1.0 } else { 0.0 }, step: 1.0)
    return
  }

  nearest = center.round_half_even()
  @sweep(model, k, spent, center, first: nearest, step: 1.0)
  @sweep(model, k, spent, center, first: nearest - 1.0, step: -1.0)
}

// Walks away from the center, until the length is past the bound.
inline fn Search.sweep(
  edit self,
  model: Model<n>,
  k: Int,
  spent: F64,
  center: F64,
  first: F64,
  step: F64,
) {
  var weight = first
  loop {
    squared_length = spent + (weight - center) * (weight - center) * model.squared_heights[k]
    if squared_length > @bound { return }

    @weights[k] = weight
    if k > 0 {
      @descend(model, k - 1, squared_length)
    } else {
      @found.push(Contender<n> { weights: @weights, squared_length })
      @bound = min(@bound, squared_length * slack)
    }

    weight += step
  }
}

fn with_positive_sign(take coordinates: List<Integer>) -> List<Integer> {
  claim result.size == (old coordinates).size

  if coordinates.first_where(x => not x.is_zero()) is some(first) and first.negative {
    for edit x in coordinates { x = x.neg() }
  }

  coordinates
}
