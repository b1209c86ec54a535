// An exact basis of a generator's lattice in dimension n, with entries of any size.
//
// An entry is written in base 2^64 with signed digits, each of which can be any Int. So there's no
// sign to store or extend, and a sum of products of digits fits in an i128. Digits of the same
// weight are kept together in a *plane*, which turns a change of basis into one small matrix
// product for each plane. Planes are dropped as the entries shrink.
import big { Integer, Nat }

pub type Basis<n> { planes: List<[[Int; n]; n]> }

// Returns the rows (m, 0) and (-a, 1).
pub fn first_basis(multiplier: Nat, modulus: Nat) -> Basis<2> {
  var planes = List.filled(max(multiplier.limbs.size, modulus.limbs.size) + 1, [[0; 2]; 2])
  var modulus_carry = 0, multiplier_carry = 0
  for at, edit plane in planes {
    modulus_limb = if at < modulus.limbs.size { i128(modulus.limbs[at]) } else { 0 }
    multiplier_limb = if at < multiplier.limbs.size { i128(multiplier.limbs[at]) } else { 0 }
    plane[0][0] = carry_out(modulus_limb + modulus_carry, edit modulus_carry)
    plane[1][0] = carry_out(multiplier_carry - multiplier_limb, edit multiplier_carry)
  }

  planes[0][1][1] = 1
  var basis = Basis<2> { planes }
  basis.trim()
  basis
}

// Returns the digit of `sum`, and leaves the rest in `carry`.
inline fn carry_out(sum: i128, edit carry: Int) -> Int {
  digit = Int.wrap(sum)
  carry = Int((sum - digit) >> 64)
  digit
}

// A vector of the lattice whose last coordinate is 1.
pub type Link<n> { digits: List<[Int; n]> }

// Returns the last row. Its last coordinate is 1 until the other rows are mixed with it.
pub fn Basis.link(self) -> Link<n> { Link<n> { digits: @planes.map(plane => plane[n - 1]) } }

// Returns a basis for the next dimension: these rows with a 0 after them, and the link with a 0
// before it. That multiplies the link's congruence by a, so it still holds. Any vector of the new
// lattice is a multiple of the new row plus one that ends in 0, so the rows generate all of it.
//
// Textbooks add (-a^n mod m, 0, ..., 0, 1), which is as long as m. A link can be much shorter.
pub fn Basis.extended(self, link: Link<n>) -> Basis<n + 1> {
  var planes = List.filled(max(@planes.size, link.digits.size), [[0; n + 1]; n + 1])
  for at, plane in @planes {
    for row in 0..n {
      for column in 0..n { planes[at][row][column] = plane[row][column] }
    }
  }

  for at, digits in link.digits {
    for column in 0..n { planes[at][n][column + 1] = digits[column] }
  }

  Basis<n + 1> { planes }
}

// Replaces the rows by `matrix` times the rows. Its determinant has to be 1 or -1, and its entries
// below 2^59.
pub fn Basis.transform(edit self, matrix: [[Int; n]; n]) {
  var carries = [[0; n]; n]
  for edit plane in @planes {
    before = copy plane
    for row in 0..n {
      for column in 0..n {
        sum = weighted_sum(matrix[row], before, column) + carries[row][column]
        plane[row][column] = carry_out(sum, edit carries[row][column])
      }
    }
  }

  if is_zero(carries) { @trim() } else { @planes.push(carries) }
}

inline fn weighted_sum<n>(weights: [Int; n], plane: [[Int; n]; n], column: Int) -> i128 {
  var sum: i128 = 0
  for row in 0..n { sum += i128(weights[row]) * plane[row][column] }
  sum
}

// Adds factor * 2^shift times the row `source` to the row `target`.
pub fn Basis.add_multiple(edit self, target: Int, source: Int, factor: Int, shift: Size) {
  require target != source

  var high = 0
  low = carry_out(i128(factor) << (shift % 64), edit high)
  if low != 0 { @add_digit_multiple(target, source, low, shift / 64) }
  if high != 0 { @add_digit_multiple(target, source, high, shift / 64 + 1) }
  @trim()
}

fn Basis.add_digit_multiple(edit self, target: Int, source: Int, digit: Int, offset: Size) {
  source_size = @top_plane(source) + 1
  var carries = [0; n], at = 0
  while at < source_size or not is_zero_row(carries) {
    while @planes.size <= at + offset { @planes.push([[0; n]; n]) }
    for column in 0..n {
      product = if at < source_size { i128(digit) * @planes[at][source][column] } else { 0 }
      edit entry = @planes[at + offset][target][column]
      entry = carry_out(product + entry + carries[column], edit carries[column])
    }

    at += 1
  }
}

// Returns `(entries, exponent)`, where entries * 2^exponent is the row, to within 2^-51 of its
// length. The largest of the entries is between 1 and 2^128.
pub inline fn Basis.rounded_row(self, row: Int) -> ([F64; n], Int) {
  top = @top_plane(row)
  var entries = [0.0; n]
  for column in 0..n { entries[column] = F64(@planes[top][row][column]) }
  if top == 0 { return (entries, 0) }

  for column in 0..n {
    entries[column] = entries[column].ldexp(64) + F64(@planes[top - 1][row][column])
  }

  (entries, 64 * (top - 1))
}

// Returns the coordinates of the sum of the rows, each times its weight, which is below 2^59.
pub fn Basis.combination(self, weights: [Int; n]) -> List<Integer> {
  List.filled_by(n, column => @coordinate(weights, column))
}

pub fn Basis.rows(self) -> List<List<Integer>> {
  List.filled_by(n, row => {
    var weights = [0; n]
    weights[row] = 1
    @combination(weights)
  })
}

fn Basis.coordinate(self, weights: [Int; n], column: Int) -> Integer {
  var limbs = List<u64>(), carry: i128 = 0
  limbs.reserve(@planes.size + 1)
  for plane in @planes {
    sum = weighted_sum(weights, plane, column) + carry
    limbs.push(u64.wrap(sum))
    carry = sum >> 64
  }

  // The limbs are now the coordinate in two's complement.
  limbs.push(u64.wrap(carry))
  if carry < 0 { negate(edit limbs) }
  while limbs.last() == 0 { _ = limbs.pop() }
  Integer.from_sign_and_magnitude(carry < 0, Nat { limbs })
}

fn negate(edit limbs: [u64]) {
  var is_carrying = true
  for edit limb in limbs {
    limb = ~limb +% u64(Int(is_carrying))
    is_carrying = is_carrying and limb == 0
  }
}

// Returns the highest plane in which the row has a digit.
inline fn Basis.top_plane(self, row: Int) -> Int {
  var top = @planes.size - 1
  while is_zero_row(@planes[top][row]) { top -= 1 }
  top
}

fn Basis.trim(edit self) {
  while is_zero(@planes[@planes.size - 1]) { _ = @planes.pop() }
}

inline fn is_zero<n>(plane: [[Int; n]; n]) -> Bool { plane.all(row => is_zero_row(row)) }

inline fn is_zero_row<n>(digits: [Int; n]) -> Bool {
  var bits = 0
  for digit in digits { bits |= digit }
  bits == 0
}
