// Checks that no vector of a lattice is shorter than one that was found. It rests on no floats, and
// on nothing about the reduction: that only supplies rows that keep the check quick.
part proofs/shortest

import big { Integer }
import ./lattice { is_in_lattice, polynomial, sum_of_squares, values }
import ./quadratic { Point, blend, dot, dot_product, gram_form, points_within }

// Whether no nonzero vector of the lattice, in this dimension, has a smaller squared length.
pub spec fn is_least(squared_length: Int, dimension: Int, multiplier: Int, modulus: Int) -> Bool {
  every vector: Point {
    if vector.of.size == dimension and is_in_lattice(vector.of, multiplier, modulus) {
      sum_of_squares(vector.of) >= squared_length
    }
  }
}

// Returns false if there's a shorter vector, or if the rows aren't a basis of the lattice.
pub fn confirms(
  rows: [List<Integer>],
  squared_length: Integer,
  multiplier: Integer,
  modulus: Integer,
) -> Bool {
  claim if result {
    is_least(squared_length.value(), rows.size, multiplier.value(), modulus.value())
  }

  columns = List.filled_by(rows.size, column => List.filled_by(rows.size, row => rows[row][column]))
  spanning = List.filled_by(rows.size, at => spanning_row(at, rows.size, multiplier, modulus))
  weights = solve(columns, spanning) else return false
  if not gives_all(weights, columns, spanning) { return false }

  form = gram_form(columns)
  shorter = points_within(form, squared_length.sub_int(1))
  if not shorter.all(found => found.value.is_zero()) { return false }

  prove every vector: Point {
    if vector.of.size == rows.size
        and is_in_lattice(vector.of, multiplier.value(), modulus.value()) {
      sum_of_squares(vector.of) >= squared_length.value()
    }
  } by {
    // The vector is a weighted sum of the rows. If it were shorter, its weights would be listed.
    point = Point { of: weights_from(0, weights, vector.of, multiplier.value(), modulus.value()) }
    is_spanned(weights, columns, vector.of, multiplier.value(), modulus.value())
    prove quadratic.value_at(form, point.of) == sum_of_squares(vector.of)
    prove not quadratic.is_listed(shorter, point.of)
  }

  true
}

// The rows (m, 0, ..., 0), (-a, 1, 0, ..., 0), (0, -a, 1, ..., 0) and so on generate the lattice.
// They're its *spanning rows*.
spec fn spanning_entry(row: Int, column: Int, multiplier: Int, modulus: Int) -> Int {
  if column == row - 1 {
    -multiplier
  } else if column != row {
    0
  } else if row == 0 {
    modulus
  } else {
    1
  }
}

fn spanning_row(row: Size, size: Size, multiplier: Integer, modulus: Integer) -> List<Integer> {
  claim result.size == size
  claim every column, entry in result {
    entry.value() == spanning_entry(row, column, multiplier.value(), modulus.value())
  }

  var entries = List.filled(size, Integer.from_int(0))
  entries[row] = if row == 0 { modulus } else { Integer.from_int(1) }
  if row > 0 { entries[row - 1] = multiplier.neg() }
  entries
}

// Whether each target is the sum of the rows, times its weights.
fn gives_all(weights: [List<Integer>], columns: [List<Integer>], targets: [List<Integer>]) -> Bool {
  require weights.size == targets.size
  claim if result {
    every row in 0..targets.size { is_sum(targets[row], weights[row], columns) }
  }

  for row, target in targets {
    if not gives(weights[row], columns, target) { return false }
  }

  true
}

spec fn is_sum(target: [Integer], weights: [Integer], columns: [List<Integer>]) -> Bool {
  target.size == columns.size
    and weights.size == columns.size
    and every at, column in columns { dot(column, values(weights)) == target[at].value() }
}

fn gives(weights: [Integer], columns: [List<Integer>], target: [Integer]) -> Bool {
  require target.size == columns.size, weights.size == columns.size
  claim if result { is_sum(target, weights, columns) }

  for at, column in columns {
    if dot_product(column, weights).compare(target[at]) != 0 { return false }
  }

  true
}

// Proposes weights for each target, by Gauss-Jordan elimination with Bareiss's divisions. Returns
// none if the rows aren't independent.
fn solve(columns: [List<Integer>], targets: [List<Integer>]) -> List<List<Integer>>? {
  var equations =
    List.filled_by(columns.size, at => columns[at] + targets.map(target => target[at]))
  var divisor = Integer.from_int(1)
  for k in 0..columns.size {
    // Each equation loses its first term in each round.
    equations.swap(k, k + try equations[k..].find_where(equation => not equation[0].is_zero()))
    chosen = copy equations[k]
    for at, edit equation in equations {
      equation = if at == k {
        copy chosen[1..]
      } else {
        blend(chosen[0], equation[1..], equation[0].neg(), chosen[1..], divisor)
      }
    }

    divisor = chosen[0]
  }

  List.filled_by(targets.size, at => {
    equations.map(equation => (equation[at].div_rem_floor(divisor) else panic("no pivot")).quotient)
  })
}
