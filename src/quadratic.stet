// Lists every whole point at which a quadratic form is within a bound. It uses no floats, and is
// proved to leave none out.
part proofs/quadratic

import big { Integer }
import ./lattice { values }

// Its coordinates can be of any size.
pub spec data Point { of: List<Int> }

pub spec fn dot(xs: [Integer], zs: [Int]) -> Int {
  if xs.size == 0 or zs.size == 0 { 0 } else { xs[0].value() * zs[0] + dot(xs[1..], zs[1..]) }
}

// A *form* is a symmetric matrix, whose rows are kept from the diagonal on.
pub spec fn is_form(form: [List<Integer>]) -> Bool {
  every at, row in form { row.size == form.size - at }
}

// The sum of each entry, times the coordinates of its row and its column.
pub spec fn value_at(form: [List<Integer>], zs: [Int]) -> Int {
  opaque

  if form.size == 0 or zs.size == 0 or form[0].size == 0 { return 0 }
  form[0][0].value() * zs[0] * zs[0]
    + 2 * zs[0] * dot(form[0][1..], zs[1..])
    + value_at(form[1..], zs[1..])
}

pub spec fn sum_of_squared_dots(columns: [List<Integer>], zs: [Int]) -> Int {
  columns.sum(column => dot(column, zs) * dot(column, zs))
}

// Returns the form that gives the squared length of a weighted sum of a square matrix's rows.
pub fn gram_form(columns: [List<Integer>]) -> List<List<Integer>> {
  require columns.all(column => column.size == columns.size)
  claim is_form(result) and result.size == columns.size
  claim every point: Point {
    if point.of.size == columns.size {
      value_at(result, point.of) == sum_of_squared_dots(columns, point.of)
    }
  }

  one = Integer.from_int(1)
  var form = zero_form(columns.size)
  for at, column in columns {
    invariant every point: Point {
      if point.of.size == columns.size {
        value_at(form, point.of) == sum_of_squared_dots(columns[..at], point.of)
      }
    }

    form = plus_square(form, one, 1, column, one)
  }

  form
}

fn zero_form(size: Size) -> List<List<Integer>> {
  claim is_form(result) and result.size == size
  claim every point: Point { value_at(result, point.of) == 0 }

  zero = Integer.from_int(0)
  form = List.filled_by(size, at => List.filled(size - at, zero))
  prove every point: Point { value_at(form, point.of) == 0 } by { has_no_value(form, point.of) }
  form
}

// Returns (scale * form + sign * line^2) / divisor. Every entry has to divide exactly.
fn plus_square(
  form: [List<Integer>],
  scale: Integer,
  sign: Int,
  line: [Integer],
  divisor: Integer,
) -> List<List<Integer>> {
  proved require is_form(form) and line.size == form.size
  claim is_form(result) and result.size == form.size
  claim every point: Point {
    if point.of.size == form.size {
      divisor.value() * value_at(result, point.of)
        == scale.value() * value_at(form, point.of)
          + sign * dot(line, point.of) * dot(line, point.of)
    }
  }

  if form.is_empty() { return [] }

  var rows = plus_square(form[1..], scale, sign, line[1..], divisor)
  rows.insert(0, blend(scale, form[0], line[0].mul_int(sign), line, divisor))
  prove every point: Point {
    if point.of.size == form.size {
      divisor.value() * value_at(rows, point.of)
        == scale.value() * value_at(form, point.of)
          + sign * dot(line, point.of) * dot(line, point.of)
    }
  } by {
    adds_a_row(rows, form, scale.value(), sign, line, divisor.value(), point.of)
  }

  rows
}

spec fn is_blend(
  blended: [Integer],
  a: Int,
  xs: [Integer],
  b: Int,
  ys: [Integer],
  divisor: Int,
) -> Bool {
  blended.size == xs.size and ys.size == xs.size and every at, entry in blended {
    divisor * entry.value() == a * xs[at].value() + b * ys[at].value()
  }
}

// Returns (a xs + b ys) / divisor. Every entry has to divide exactly.
pub fn blend(
  a: Integer,
  xs: [Integer],
  b: Integer,
  ys: [Integer],
  divisor: Integer,
) -> List<Integer> {
  require xs.size == ys.size
  claim is_blend(result, a.value(), xs, b.value(), ys, divisor.value())

  var blended = List<Integer>()
  for at, x in xs {
    invariant is_blend(blended, a.value(), xs[..at], b.value(), ys[..at], divisor.value())

    blended.push(divide_exactly(a.mul(x).add(b.mul(ys[at])), divisor))
  }

  blended
}

fn divide_exactly(number: Integer, divisor: Integer) -> Integer {
  claim divisor.value() * result.value() == number.value()

  division = number.div_rem_floor(divisor) else panic("no divisor")
  if not division.remainder.is_zero() { panic("a division wasn't exact") }
  division.quotient
}

pub fn dot_product(xs: [Integer], ys: [Integer]) -> Integer {
  require xs.size == ys.size
  claim result.value() == dot(xs, values(ys))

  var total = Integer.from_int(0)
  for at, x in reverse xs {
    invariant total.value() == dot(xs[at..], values(ys)[at..])

    total = total.add(x.mul(ys[at]))
  }

  total
}

pub data Found { point: List<Integer>, value: Integer }

pub spec fn is_listed(found: [Found], zs: [Int]) -> Bool {
  any one in found { values(one.point) == zs }
}

spec fn have_values(found: [Found], form: [List<Integer>]) -> Bool {
  every one in found {
    one.point.size == form.size and one.value.value() == value_at(form, values(one.point))
  }
}

// Returns the points where a positive definite form is at most `bound`, and the form's value at
// each.
//
// It completes the square in the first coordinate, which leaves a form in the others. Dividing that
// by the pivot before it keeps its entries short, as in Bareiss's method.
pub fn points_within(
  form: [List<Integer>],
  bound: Integer,
  last_pivot: Integer = Integer.from_int(1),
) -> List<Found> {
  proved require is_form(form) and last_pivot.value() > 0
  claim have_values(result, form)
  claim every point: Point {
    if point.of.size == form.size and value_at(form, point.of) <= bound.value() {
      is_listed(result, point.of)
    }
  }

  if form.is_empty() { return [Found { point: [], value: Integer.from_int(0) }] }

  (pivot, line) = (form[0][0], form[0][1..])
  if pivot.sign() <= 0 { panic("a form isn't positive definite") }

  rest = plus_square(form[1..], pivot, -1, line, last_pivot)
  rest_bound = floor_divide(pivot.mul(bound), last_pivot)
  tails = points_within(rest, rest_bound, pivot)
  prove every point: Point {
    if point.of.size == form.size { completes_square(form, rest, last_pivot.value(), point.of) }
  } by {
    tail = Point { of: point.of[1..] }
    prove last_pivot.value() * value_at(rest, tail.of)
      == pivot.value() * value_at(form[1..], tail.of) - dot(line, tail.of) * dot(line, tail.of)
  }

  var found = List<Found>()
  for at, tail in tails {
    invariant every point: Point {
      if point.of.size == form.size
          and value_at(form, point.of) <= bound.value()
          and is_listed(tails[..at], point.of[1..]) {
        is_listed(found, point.of)
      }
    }

    found.extend(extend(tail, form, proof_only(rest), bound, last_pivot))
  }

  prove every point: Point {
    if point.of.size == form.size and value_at(form, point.of) <= bound.value() {
      is_listed(tails, point.of[1..])
    }
  } by {
    tail = Point { of: point.of[1..] }
    tail_is_within(form, rest, last_pivot.value(), point.of, bound.value(), rest_bound.value())
    prove is_listed(tails, tail.of)
  }

  found
}

// Whether the form, times its first entry, is a square plus a multiple of `rest`, at this point.
spec fn completes_square(
  form: [List<Integer>],
  rest: [List<Integer>],
  multiple: Int,
  zs: [Int],
) -> Bool {
  if form.size == 0 or form[0].size == 0 or zs.size == 0 { return false }

  root = form[0][0].value() * zs[0] + dot(form[0][1..], zs[1..])
  form[0][0].value() * value_at(form, zs) == root * root + multiple * value_at(rest, zs[1..])
}

// Returns the points within the bound that have a first coordinate and then the tail's.
fn extend(
  tail: Found,
  form: [List<Integer>],
  rest: ProofOnly<List<List<Integer>>>,
  bound: Integer,
  multiple: Integer,
) -> List<Found> {
  proved require form.size > 0 and is_form(form) and form[0][0].value() > 0
  proved require tail.point.size == form.size - 1
    and tail.value.value() == value_at(rest, values(tail.point))
  proved require every point: Point {
    if point.of.size == form.size { completes_square(form, rest, multiple.value(), point.of) }
  }

  claim have_values(result, form)
  claim every point: Point {
    if point.of.size == form.size
        and value_at(form, point.of) <= bound.value()
        and point.of[1..] == values(tail.point) {
      is_listed(result, point.of)
    }
  }

  pivot = form[0][0]
  (offset, spent) = (dot_product(form[0][1..], tail.point), multiple.mul(tail.value))
  (first, end) = span_within(pivot, offset, pivot.mul(bound).sub(spent))

  var found = List<Found>()
  for head in first..end {
    invariant have_values(found, form) and found.size == head - first
    invariant every at, one in found { values(one.point) == [first + at] + values(tail.point) }

    root = pivot.mul_int(head).add(offset)
    point = [Integer.from_int(head)] + tail.point
    prove values(point) == [head] + values(tail.point) and values(point)[1..] == values(tail.point)
    prove completes_square(form, rest, multiple.value(), Point { of: values(point) }.of)
    value = divide_exactly(root.mul(root).add(spent), pivot)
    prove value.value() == value_at(form, values(point))
    found.push(Found { point, value })
  }

  prove every point: Point {
    if point.of.size == form.size
        and value_at(form, point.of) <= bound.value()
        and point.of[1..] == values(tail.point) {
      is_listed(found, point.of)
    }
  } by {
    head = Whole { value: point.of[0] }
    prove pivot.value() * value_at(form, point.of) <= pivot.value() * bound.value()
    prove values(found[head.value - first].point) == point.of
  }

  found
}

spec data Whole { value: Int }

spec fn is_within(step: Int, offset: Int, room: Int, z: Whole) -> Bool {
  (step * z.value + offset) * (step * z.value + offset) <= room
}

// Returns the range of the whole numbers z for which (step * z + offset)^2 is at most `room`.
fn span_within(step: Integer, offset: Integer, room: Integer) -> (Int, Int) {
  proved require step.value() > 0
  claim result.0 <= result.1
  claim every z: Whole {
    if is_within(step.value(), offset.value(), room.value(), z) { result.0 <= z.value < result.1 }
  }

  center = floor_divide(offset.neg(), step).to_int() else panic("a form is far from reduced")
  var first = center + 1, end = center + 1
  while fits(step, offset, room, first - 1) { first -= 1 }
  while fits(step, offset, room, end) { end += 1 }

  prove every z: Whole {
    if is_within(step.value(), offset.value(), room.value(), z) { first <= z.value < end }
  } by {
    grows_outward(step.value(), offset.value(), end, z.value)
    grows_outward(step.value(), -offset.value(), 1 - first, -z.value)
  }

  (first, end)
}

fn fits(step: Integer, offset: Integer, room: Integer, z: Int) -> Bool {
  claim result == is_within(step.value(), offset.value(), room.value(), Whole { value: z })

  root = step.mul_int(z).add(offset)
  root.mul(root).compare(room) <= 0
}

fn floor_divide(number: Integer, divisor: Integer) -> Integer {
  proved require divisor.value() > 0
  claim divisor.value() * result.value() <= number.value() < divisor.value() * (result.value() + 1)

  (number.div_rem_floor(divisor) else panic("no divisor")).quotient
}
