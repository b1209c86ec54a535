// The spectral test as textbooks have it, with no floats and none of the program's code: integral
// LLL (Cohen, A Course in Computational Algebraic Number Theory, 2.6.7), then an exact search.
import big { Integer }
import ./helpers { float, whole }

// Returns the shortest squared lengths in dimensions 2 to `last`.
pub fn shortest_squared_lengths(multiplier: Integer, modulus: Integer, last: Int) -> List<Integer> {
  var lattice = Lattice { rows: [[modulus]], d: [whole(1), modulus.pow(2)], lambda: [[]] }
  var lengths = List<Integer>()
  for t in 2..=last {
    var row = List.filled(t, whole(0))
    row[0] = divide(multiplier.pow(t - 1), modulus).remainder.neg()
    row[t - 1] = whole(1)
    lattice.push(row)
    lattice.reduce()

    var best = lattice.d[1], weights = List.filled(t, whole(0))
    lattice.search(t - 1, whole(0), edit weights, edit best)
    lengths.push(best)
  }

  lengths
}

pub fn merit(squared_length: Integer, t: Int, modulus: Integer) -> F64 {
  gamma = [4.0 / 3.0, 2.0, 4.0, 8.0, 64.0 / 3.0, 64.0, 256.0][t - 2].pow(1.0 / F64(t))
  (float(squared_length) / gamma).sqrt() / float(modulus).pow(1.0 / F64(t))
}

// d[i] is the Gram determinant of the first i rows, and lambda[k][j] is mu[k][j] * d[j + 1].
type Lattice { rows: List<List<Integer>>, d: List<Integer>, lambda: List<List<Integer>> }

fn Lattice.push(edit self, take row: List<Integer>) {
  for edit each_row in @rows { each_row.push(whole(0)) }
  k = @rows.size
  @rows.push(row)
  @lambda.push([])
  for j in 0..=k {
    var u = whole(0)
    for c in 0..=k { u = u.add(@rows[k][c].mul(@rows[j][c])) }
    for i in 0..j {
      u = exact(@d[i + 1].mul(u).sub(@lambda[k][i].mul(@lambda[j][i])), @d[i])
    }

    if j < k { @lambda[k].push(u) } else { @d.push(u) }
  }
}

fn Lattice.reduce(edit self) {
  var k = 1
  while k < @rows.size {
    for j in reverse 0..k {
      q = nearest(@lambda[k][j], @d[j + 1])
      if q.is_zero() { continue }
      for c in 0..@rows.size { @rows[k][c] = @rows[k][c].sub(q.mul(@rows[j][c])) }
      for i in 0..j { @lambda[k][i] = @lambda[k][i].sub(q.mul(@lambda[j][i])) }
      @lambda[k][j] = @lambda[k][j].sub(q.mul(@d[j + 1]))
    }

    l = copy @lambda[k][k - 1]
    swapped = exact(@d[k - 1].mul(@d[k + 1]).add(l.mul(l)), @d[k])
    if swapped.mul_int(10).compare(@d[k].mul_int(9)) >= 0 {
      k += 1
      continue
    }

    @rows.swap(k - 1, k)
    @lambda.swap(k - 1, k)
    _ = @lambda[k - 1].pop()
    @lambda[k].push(l)
    for i in k + 1..@rows.size {
      t = copy @lambda[i][k]
      @lambda[i][k] = exact(@d[k + 1].mul(@lambda[i][k - 1]).sub(l.mul(t)), @d[k])
      @lambda[i][k - 1] = exact(swapped.mul(t).add(l.mul(@lambda[i][k])), @d[k + 1])
    }

    @d[k] = swapped
    k = max(k - 1, 1)
  }
}

// `above` is d[k + 1] times the squared length that the weights after k have already used.
fn Lattice.search(self, k: Int, above: Integer, edit weights: [Integer], edit best: Integer) {
  var offset = whole(0)
  for j in k + 1..weights.size { offset = offset.add(weights[j].mul(@lambda[j][k])) }
  center = nearest(offset.neg(), @d[k + 1])
  for step in [1, -1] {
    weights[k] = if step == 1 { center } else { center.sub_int(1) }
    loop {
      y = weights[k].mul(@d[k + 1]).add(offset)
      used = exact(@d[k].mul(above).add(y.mul(y)), @d[k + 1])
      if used.compare(best.mul(@d[k])) >= 0 { break }
      if k > 0 { @search(k - 1, used, edit weights, edit best) }
      if k == 0 and not used.is_zero() { best = used }
      weights[k] = weights[k].add_int(step)
    }
  }
}

fn divide(a: Integer, b: Integer) -> big.Division { a.div_rem_floor(b) else panic("zero divisor") }

fn nearest(a: Integer, b: Integer) -> Integer { divide(a.shl(1).add(b), b.shl(1)).quotient }

fn exact(a: Integer, b: Integer) -> Integer {
  division = divide(a, b)
  if not division.remainder.is_zero() { panic("a division wasn't exact") }
  division.quotient
}
