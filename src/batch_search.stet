// Measures the shortest vectors of eight lattices at once, in floats, and says in which lanes the
// answer can be trusted.
import ./batch_model { Model }
import ./lanes { Lanes, all_lanes, dot, if_less, where_less, zero_matrix, zero_row, zeros }

// A lane is *sound* if the product of its rows' squared lengths is below this many times m^2.
//
// Rows of the lattice have a determinant that's a whole multiple of m. In a sound lane it's below
// 32 m, and the model gives it to many digits, so we can tell if it's m and the rows are a basis.
pub const max_defect = 1024.0

// In a sound lane, a measured squared length is within this fraction of the true one.
//
// The model is exact for rows that are each off by under 2^-46 of their length. In a combination of
// the rows, no |weight| * |row| can be more than 32 times the combination's own length, by Cramer's
// rule and Hadamard's inequality. So for 8 rows, lengths are right to 2^-38, and squared lengths to
// 2^-37. The search's own sums have the same bound. That leaves a factor of 16 to spare.
pub const tolerance = (1.0).ldexp(-32)

// If `finds` is 1, it keeps the shortest vector's weights. If it's 0, it only measures it.
pub type Search<n, finds> {
  model: Model<n>,
  pub readonly sound: u64,    // A bit for each lane.
  pub readonly least: Lanes,  // The least squared length of a nonzero vector that has been seen.
  bound: Lanes,               // Only vectors whose squared length is below this are wanted.
  second_least: Lanes,
  weights: [Lanes; n * finds],  // Those that are being tried.
  pub readonly best_weights: [Lanes; n * finds],
}

// `rows` are vectors of the lattices, rounded. At first, `least` is that of the shortest row.
pub inline fn Search.new<n, finds>(
  rows: [[Lanes; n]; n],
  squared_modulus: F64,
) -> Search<n, finds> {
  var model = Model<n> { mu: zero_matrix<n>(), squared_heights: zero_row<n>() }
  model.picture(rows, n)

  var least = dot(rows[0], rows[0], n), product = least, volume = model.squared_heights[0]
  for k in 1..n {
    squared_length = dot(rows[k], rows[k], n)
    least = least.or_lower(squared_length)
    product *= squared_length
    volume *= model.squared_heights[k]
  }

  is_basis =
    where_less((volume - all_lanes(squared_modulus)).abs(), all_lanes(squared_modulus / 2.0))
  sound = is_basis & where_less(product, all_lanes(max_defect * squared_modulus))
  Search<n, finds> {
    model,
    sound,
    least,
    bound: zeros(),
    second_least: zeros(),
    weights: zero_row<n * finds>(),
    best_weights: zero_row<n * finds>(),
  }
}

// In each sound lane, lowers `least` to that of the shortest vector. It doesn't look for vectors
// that are longer than `longest`, or in lanes where a row is already below `too_short`. Both are
// squared lengths.
pub inline fn Search.measure(edit self, too_short: F64, longest: Lanes) {
  @bound = @least.or_lower(longest).only_in(@sound & ~where_less(@least, all_lanes(too_short)))
  @run()
}

// While it's finding vectors, the search looks this far beyond the shortest.
const slack = 1.0 + 4.0 * tolerance

// Sets `best_weights`. Returns a bit for each lane where they give the shortest vector, and only
// its negative is as short. In the other lanes, they're 0.
pub inline fn Search.find(edit self) -> u64 {
  @bound = (@least * slack).only_in(@sound)
  @least = @model.squared_heights[0]
  @second_least = all_lanes(F64.infinity())
  @best_weights[0] = all_lanes(1.0)
  @run()

  found = @sound & where_less(@least * (1.0 + 2.0 * tolerance), @second_least)
  for k in 0..n { @best_weights[k] = @best_weights[k].only_in(found) }
  found
}

inline fn Search.run(edit self) {
  // A vector and its negative are equally short, so the last nonzero weight is kept positive.
  for k in 1..n {
    var weight = 1.0
    loop {
      spent = @model.squared_heights[k] * (weight * weight)
      if (weight > 1.0 or k > 3) and where_less(spent, @bound) == 0 { break }

      if finds == 1 { @weights[k] = all_lanes(weight) }
      var centers = zero_row<n>()
      for j in 0..k { centers[j] = @model.mu[k][j] * -weight }
      match k - 1 {
        0 => @choose_first(centers, spent)
        1 => @choose_second(centers, spent)
        2 => @choose_third(centers, spent)
        else => @choose_later(k - 1, centers, spent)
      }

      weight += 1.0
    }
  }
}

// Each of these tries the weights for one row, and for those before it. `centers` has the best
// weight for each, if it didn't have to be whole. `spent` is the squared length of the part that
// the later rows have fixed. Only the rarest is recursive, so that the rest can be inlined.
inline fn Search.choose_first(edit self, centers: [Lanes; n], spent: Lanes) {
  nearest = centers[0].rounded()
  offset = centers[0] - nearest
  squared_length = spent.plus_product(offset * offset, @model.squared_heights[0])
  if finds == 1 {
    other = all_lanes(1.0) - offset.abs()
    @second_least = @second_least
      .or_lower(spent.plus_product(other * other, @model.squared_heights[0]))
      .or_lower(@least.or_higher(squared_length))
    for k in 0..n {
      weight = if k == 0 { nearest } else { @weights[k] }
      @best_weights[k] = if_less(squared_length, @least, weight, @best_weights[k])
    }

    @least = @least.or_lower(squared_length)
    @bound = @bound.or_lower(squared_length * slack)
  } else {
    @least = if_less(squared_length, @bound, squared_length, @least)
    @bound = @bound.or_lower(squared_length)
  }
}

inline fn Search.choose_second(edit self, centers: [Lanes; n], spent: Lanes) {
  @choose(1, centers, spent, (edit search, next, total) => search.choose_first(next, total))
}

inline fn Search.choose_third(edit self, centers: [Lanes; n], spent: Lanes) {
  if n > 3 {
    @choose(2, centers, spent, (edit search, next, total) => search.choose_second(next, total))
  }
}

simd fn Search.choose_later(edit self, k: Int, centers: [Lanes; n], spent: Lanes) {
  @choose(k, centers, spent, (edit search, next, total) => {
    if k == 3 { search.choose_third(next, total) } else { search.choose_later(k - 1, next, total) }
  })
}

// Tries weights for row k, from the nearest to its center outward, until every lane is past its
// bound.
inline fn Search.choose(
  edit self,
  k: Int,
  centers: [Lanes; n],
  spent: Lanes,
  descend: fn(edit Search<n, finds>, [Lanes; n], Lanes),
) {
  center = centers[k]
  nearest = center.rounded()
  direction = if_less(center, nearest, all_lanes(-1.0), all_lanes(1.0))
  var step = 0.0, tries = 0
  loop {
    weight = nearest.plus_product(direction, all_lanes(step))
    distance = weight - center
    total = spent.plus_product(distance * distance, @model.squared_heights[k])

    // Near the first row, trying a weight costs less than mispredicting whether to.
    if tries >= 3 - k and where_less(total, @bound) == 0 { break }

    if finds == 1 { @weights[k] = weight }
    var next = zero_row<n>()
    for j in 0..n - 2 { next[j] = centers[j].minus_product(weight, @model.mu[k][j]) }
    descend(edit self, next, total)
    step = if tries % 2 == 0 { 1.0 - step } else { -step }
    tries += 1
  }
}
