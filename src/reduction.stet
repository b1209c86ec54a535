// Makes a basis short and nearly perpendicular, by the LLL algorithm.
//
// As in Lehmer's method for the GCD, it works in rounds. Each reduces a model of the basis, records
// its steps in a matrix of small integers, and applies that to the long integers once. A rounding
// error can only make a round less useful, since any such matrix leaves the lattice as it was.
import big { Integer }
import ./basis { Basis, Link }
import ./lattice { Dimension, max_dimension }
import ./model { Model, minus_multiple, model_of }

// Two rows are swapped if that takes a squared height below this much of what it was. The search
// finds the shortest vector either way, but its error bound depends on this and on `max_mu`.
const swap_gain = 0.75

// This is a little over 1/2, so that rounding can't send a row back and forth.
const max_mu = 0.51

// If a row operation's inputs and result are below this, so that its product is below 2^53, floats
// do it exactly.
const max_matrix_entry = (1.0).ldexp(51)

pub data Reduced<n> {
  model: Model<n>,  // A fresh model of the reduced basis, in which LLL finds nothing to do.
  link: Link<n>,    // This extends the basis to the next dimension.
}

// The basis has to be new or newly extended, so that only its last row isn't reduced.
pub fn reduce<n>(edit basis: Basis<n>) -> Reduced<n> {
  var model = model_of(basis)
  while shorten(edit basis, edit model, n - 1) { model = model_of(basis) }
  link = basis.link()

  loop {
    steps = reduce_model(edit model)
    if steps.matrix != identity<n>() {
      basis.transform(to_integers(steps.matrix))
      model = model_of(basis)
    } else if steps.is_complete {
      return Reduced<n> { model, link }
    }

    // This can't wait until the small steps run out. Rows that are left long have heights that are
    // mostly noise, and a later row can take small steps along them for billions of rounds.
    if not steps.is_complete and shorten_first_long_row(edit basis, edit model) {
      model = model_of(basis)
    }
  }
}

// Returns reduced rows for dimension n, and for each after it up to `last`.
pub fn reduced_rows<n>(take basis: Basis<n>, last: Dimension) -> List<List<List<Integer>>> {
  link = reduce(edit basis).link
  var bases: List<List<List<Integer>>> = [basis.rows()]
  if n < max_dimension {
    if n < last { bases.append(reduced_rows(basis.extended(link), last)) }
  }

  bases
}

// Takes a step that was too large for a matrix. Returns false if there's none left.
fn shorten_first_long_row<n>(edit basis: Basis<n>, edit model: Model<n>) -> Bool {
  for k in 1..n {
    if shorten(edit basis, edit model, k) { return true }
  }

  false
}

// Subtracts the nearest multiples of the earlier rows from row k, directly in the basis, so they
// can be of any size. Returns false if they're all zero.
fn shorten<n>(edit basis: Basis<n>, edit model: Model<n>, k: Int) -> Bool {
  var is_changed = false
  for j in reverse 0..k {
    multiple = nearest_multiple(model, k, j)
    if multiple == 0.0 { continue }

    model.mu[k] = minus_multiple(model.mu[k], multiple, model.mu[j])
    (factor, shift) = factor_and_shift(-multiple)
    basis.add_multiple(k, j, factor, shift + model.shifts[k] - model.shifts[j])
    is_changed = true
  }

  is_changed
}

// Only neighbors decide a swap. Subtracting the other rows just keeps the numbers small, so it can
// wait for this many sweeps.
const sweeps_per_cleanup = 4

type Steps<n> {
  matrix: [[F64; n]; n],
  is_complete: Bool = true,  // This is false if a step was left out, as too large for the matrix.
}

// Runs LLL on the model, and returns its steps.
//
// Where the textbook walks up and down the rows, this sweeps over all odd pairs and then all even
// ones. Every index is then a constant, and the processor can overlap the pairs' divisions.
simd fn reduce_model<n>(edit model: Model<n>) -> Steps<n> {
  var steps = Steps<n> { matrix: identity<n>() }, is_swapped = true
  while is_swapped {
    for _ in 0..sweeps_per_cleanup {
      is_swapped = false
      for pair in 0..n / 2 {
        if reduce_pair(edit model, edit steps, 2 * pair + 1) { is_swapped = true }
      }

      for pair in 0..(n - 1) / 2 {
        if reduce_pair(edit model, edit steps, 2 * pair + 2) { is_swapped = true }
      }

      if not is_swapped { break }
    }

    for k in 2..n {
      for j in reverse 0..k - 1 { subtract(edit model, edit steps, k, j) }
    }
  }

  steps
}

// Shortens row k by row k - 1, and swaps them if that gains enough. Returns true if it swapped.
inline fn reduce_pair<n>(edit model: Model<n>, edit steps: Steps<n>, k: Int) -> Bool {
  subtract(edit model, edit steps, k, k - 1)
  mu = model.mu[k][k - 1]
  above = model.squared_heights[k - 1]
  if_swapped = model.squared_heights[k] + mu * mu * above
  if if_swapped >= swap_gain * above { return false }

  swap_down(edit model, k, if_swapped)
  steps.matrix.swap(k - 1, k)
  true
}

// Returns the multiple of row j that's best taken from row k, or 0 if that wouldn't clearly help.
inline fn nearest_multiple<n>(model: Model<n>, k: Int, j: Int) -> F64 {
  mu = model.mu[k][j]
  is_worthwhile = mu.abs() > max_mu and mu * mu * model.squared_heights[j] > model.squared_noise[k]
  if is_worthwhile { mu.round_half_even() } else { 0.0 }
}

// Subtracts the nearest multiple of row j from row k, unless the matrix can't hold that exactly.
inline fn subtract<n>(edit model: Model<n>, edit steps: Steps<n>, k: Int, j: Int) {
  multiple = nearest_multiple(model, k, j)
  if multiple == 0.0 { return }

  row = minus_multiple(steps.matrix[k], multiple, steps.matrix[j])
  var total = 0.0
  for entry in row { total += entry.abs() }
  if total < max_matrix_entry and model.shifts[k] == model.shifts[j] {
    steps.matrix[k] = row
    for column in 0..=j { model.mu[k][column] -= multiple * model.mu[j][column] }
  } else {
    steps.is_complete = false
  }
}

// Swaps rows k - 1 and k. `squared_height` is what row k will have in its new place.
inline fn swap_down<n>(edit model: Model<n>, k: Int, squared_height: F64) {
  mu = model.mu[k][k - 1]
  ratio = model.squared_heights[k - 1] / squared_height
  new_mu = mu * ratio
  model.squared_heights[k] *= ratio
  model.squared_heights[k - 1] = squared_height
  model.squared_noise.swap(k - 1, k)
  model.shifts.swap(k - 1, k)
  for column in 0..k - 1 {
    (model.mu[k - 1][column], model.mu[k][column]) = (model.mu[k][column], model.mu[k - 1][column])
  }

  // The two perpendicular parts turn in their plane, which changes two columns of mu.
  for row in k + 1..n {
    along_second = model.mu[row][k]
    model.mu[row][k] = model.mu[row][k - 1] - mu * along_second
    model.mu[row][k - 1] = along_second + new_mu * model.mu[row][k]
  }

  model.mu[k][k - 1] = new_mu
}

inline fn identity<n>() -> [[F64; n]; n] {
  var matrix = [[0.0; n]; n]
  for k in 0..n { matrix[k][k] = 1.0 }
  matrix
}

inline fn to_integers<n>(matrix: [[F64; n]; n]) -> [[Int; n]; n] {
  var integers = [[0; n]; n]
  for row in 0..n { integers[row] = whole_row(matrix[row]) }
  integers
}

pub inline fn whole_row<n>(row: [F64; n]) -> [Int; n] {
  var integers = [0; n]
  for column in 0..n { integers[column] = whole(row[column]) }
  integers
}

// Writes a whole float of any size as factor * 2^shift.
inline fn factor_and_shift(number: F64) -> (Int, Size) {
  if number.to_int() is some(factor) { return (factor, 0) }

  (fraction, exponent) = number.frexp()
  (whole(fraction.ldexp(53)), exponent - 53)
}

inline fn whole(number: F64) -> Int { number.to_int() else panic("a model is out of range") }
