// A picture of a basis in floats: its Gram-Schmidt decomposition. It only decides what to do next.
// The basis itself stays exact.
import ./basis { Basis }

// A row's height is its distance from the span of the rows before it. Row k is the sum of
// mu[k][j] times the perpendicular part of row j, so mu[k][k] is 1 and those after it are 0.
pub data Model<n> {
  mu: [[F64; n]; n],
  squared_heights: [F64; n],
  squared_noise: [F64; n],  // Parts of a row that are smaller than this mean nothing.
  shifts: [Int; n],         // Each row is pictured at 2^-shift of its size.
}

// A row's noise is 2^-42 of its length, which is well above its rounding errors.
const squared_noise_ratio = (1.0).ldexp(-84)

// The most bits by which a row is pictured as longer than the next shorter one. With 8 rows, that
// keeps squared lengths below 2^900, and so within a float's range.
const max_gap = 56

// Each row is given one more coordinate of its own, the size of its noise. So no height is zero,
// and no combination of rows looks shorter than its rounding errors could make it. Reducing such a
// model gains about 42 bits on the real lattice, however far from reduced that is.
pub fn model_of<n>(basis: Basis<n>) -> Model<n> {
  var (rows, shifts) = scaled_rows(basis)
  var mu = [[0.0; n]; n], squared_heights = [0.0; n], squared_noise = [0.0; n]
  var extra = [[0.0; n]; n]  // Column j is in units of row j's noise.
  for k in 0..n {
    squared_noise[k] = dot(rows[k], rows[k]) * squared_noise_ratio
  }

  // This is the modified Gram-Schmidt process, which is backward stable. search.stet relies on
  // that.
  for j in 0..n {
    mu[j][j] = 1.0
    extra[j][j] = 1.0
    var weighted = [0.0; n]
    for column in 0..=j { weighted[column] = extra[j][column] * squared_noise[column] }
    squared_heights[j] = dot(rows[j], rows[j]) + dot(extra[j], weighted)
    for k in j + 1..n {
      mu[k][j] = (dot(rows[k], rows[j]) + dot(extra[k], weighted)) / squared_heights[j]
      rows[k] = minus_multiple(rows[k], mu[k][j], rows[j])
      extra[k] = minus_multiple(extra[k], mu[k][j], extra[j])
    }
  }

  Model<n> { mu, squared_heights, squared_noise, shifts }
}

// Returns the rows as floats, and the shift of each.
fn scaled_rows<n>(basis: Basis<n>) -> ([[F64; n]; n], [Int; n]) {
  var rows = [[0.0; n]; n], exponents = [0; n]
  for k in 0..n { (rows[k], exponents[k]) = basis.rounded_row(k) }

  var shifts = [0; n]
  if exponents.any(exponent => exponent + 128 > 8 * max_gap) {
    var sizes = [0; n]
    for k in 0..n {
      sizes[k] = exponents[k] + dot(rows[k], rows[k]).sqrt().frexp().1
    }

    shifts = gap_closing_shifts(sizes)
  }

  for k in 0..n {
    scale = (1.0).ldexp(exponents[k] - shifts[k])
    for column in 0..n { rows[k][column] *= scale }
  }

  (rows, shifts)
}

// Takes the rows' sizes in bits, and returns shifts that narrow each wide gap between them to
// `max_gap`. Rows of similar size get the same shift, and a far longer row still looks far longer.
fn gap_closing_shifts<n>(sizes: [Int; n]) -> [Int; n] {
  var shifts = [0; n], below = 0
  for size in sizes.sorted() {
    excess = max(size - below - max_gap, 0)
    for k in 0..n {
      if sizes[k] >= size { shifts[k] += excess }
    }

    below = size
  }

  shifts
}

inline fn dot<n>(a: [F64; n], b: [F64; n]) -> F64 {
  var sum = a[0] * b[0]
  for column in 1..n { sum += a[column] * b[column] }
  sum
}

pub inline fn minus_multiple<n>(row: [F64; n], factor: F64, other: [F64; n]) -> [F64; n] {
  var difference = [0.0; n]
  for column in 0..n { difference[column] = row[column] - factor * other[column] }
  difference
}
