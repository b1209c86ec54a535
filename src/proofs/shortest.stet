part of shortest

// A vector of the lattice is the sum of the spanning rows, each times this. These are the partial
// sums of Horner's rule, and then the multiple of the modulus that it ends with.
spec fn share(row: Int, xs: [Int], a: Int, m: Int) -> Int {
  if row >= xs.size or row < 0 or m <= 0 {
    0
  } else if row == 0 {
    polynomial(xs, a) / m
  } else {
    polynomial(xs[row..], a)
  }
}

spec fn plus_multiple(zs: [Int], factor: Int, other: [Int]) -> [Int] {
  claim result.size == zs.size

  if zs.size == 0 or other.size == 0 { return zs }
  [zs[0] + factor * other[0]] + plus_multiple(zs[1..], factor, other[1..])
}

// The weights of the rows that add up to the shares of the spanning rows from `row` on.
spec fn weights_from(row: Int, weights: [List<Integer>], xs: [Int], a: Int, m: Int) -> [Int] {
  claim result.size == xs.size
  decreases max(weights.size - row, 0)

  if row >= weights.size or row < 0 { return xs.map(_ => 0) }
  plus_multiple(
    weights_from(row + 1, weights, xs, a, m),
    share(row, xs, a, m),
    values(weights[row]),
  )
}

proof fn dot_is_linear(column: [Integer], zs: [Int], factor: Int, other: [Int]) {
  require zs.size == other.size
  claim dot(column, plus_multiple(zs, factor, other))
    == dot(column, zs) + factor * dot(column, other)

  if column.size > 0 and zs.size > 0 { dot_is_linear(column[1..], zs[1..], factor, other[1..]) }
}

// Whether these weights make each spanning row from the rows.
spec fn spans(weights: [List<Integer>], columns: [List<Integer>], a: Int, m: Int) -> Bool {
  weights.size == columns.size and every row in 0..columns.size {
    weights[row].size == columns.size and every at, column in columns {
      dot(column, values(weights[row])) == spanning_entry(row, at, a, m)
    }
  }
}

// Just two spanning rows have an entry in any column.
proof fn coordinate_from(
  row: Int,
  at: Int,
  weights: [List<Integer>],
  columns: [List<Integer>],
  xs: [Int],
  a: Int,
  m: Int,
) {
  require spans(weights, columns, a, m), xs.size == columns.size
  require 0 <= at < xs.size, 0 <= row <= xs.size

  spec own = if row <= at { share(at, xs, a, m) * spanning_entry(at, at, a, m) } else { 0 }
  spec next = if row <= at + 1 { share(at + 1, xs, a, m) * a } else { 0 }
  claim dot(columns[at], weights_from(row, weights, xs, a, m)) == own - next

  decreases xs.size - row

  if row < xs.size {
    coordinate_from(row + 1, at, weights, columns, xs, a, m)
    dot_is_linear(
      columns[at],
      weights_from(row + 1, weights, xs, a, m),
      share(row, xs, a, m),
      values(weights[row]),
    )
    prove dot(columns[at], values(weights[row])) == spanning_entry(row, at, a, m)
  }
}

// Rows that make the spanning rows make every vector of the lattice.
proof fn is_spanned(weights: [List<Integer>], columns: [List<Integer>], xs: [Int], a: Int, m: Int) {
  require spans(weights, columns, a, m), xs.size == columns.size, is_in_lattice(xs, a, m)

  spec zs = weights_from(0, weights, xs, a, m)
  claim quadratic.sum_of_squared_dots(columns, zs) == sum_of_squares(xs)

  prove every at in 0..xs.size { dot(columns[at], zs) == xs[at] } by {
    coordinate_from(0, at, weights, columns, xs, a, m)
  }
}
