part of quadratic

pub proof fn dot_with_zeros(xs: [Integer], zs: [Int]) {
  require (every x in xs { x.value() == 0 }) or every z in zs { z == 0 }
  claim dot(xs, zs) == 0

  if xs.size > 0 and zs.size > 0 { dot_with_zeros(xs[1..], zs[1..]) }
}

proof fn has_no_value(form: [List<Integer>], zs: [Int]) {
  require every row in form {
    every entry in row { entry.value() == 0 }
  }

  claim value_at(form, zs) == 0

  if form.size > 0 and zs.size > 0 and form[0].size > 0 {
    dot_with_zeros(form[0][1..], zs[1..])
    has_no_value(form[1..], zs[1..])
  }
}

proof fn dot_of_blend(
  blended: [Integer],
  a: Int,
  xs: [Integer],
  b: Int,
  ys: [Integer],
  divisor: Int,
  zs: [Int],
) {
  require is_blend(blended, a, xs, b, ys, divisor)
  claim divisor * dot(blended, zs) == a * dot(xs, zs) + b * dot(ys, zs)

  if xs.size > 0 and zs.size > 0 {
    dot_of_blend(blended[1..], a, xs[1..], b, ys[1..], divisor, zs[1..])
  }
}

proof fn adds_a_row(
  rows: [List<Integer>],
  form: [List<Integer>],
  scale: Int,
  sign: Int,
  line: [Integer],
  divisor: Int,
  zs: [Int],
) {
  require rows.size > 0, form.size > 0, line.size > 0, zs.size > 0
  require is_blend(rows[0], scale, form[0], line[0].value() * sign, line, divisor)
  require divisor * value_at(rows[1..], zs[1..])
    == scale * value_at(form[1..], zs[1..])
      + sign * dot(line[1..], zs[1..]) * dot(line[1..], zs[1..])
  claim divisor * value_at(rows, zs)
    == scale * value_at(form, zs) + sign * dot(line, zs) * dot(line, zs)

  (z, first, later) = (zs[0], line[0].value(), dot(line[1..], zs[1..]))
  dot_of_blend(rows[0][1..], scale, form[0][1..], first * sign, line[1..], divisor, zs[1..])
}

proof fn tail_is_within(
  form: [List<Integer>],
  rest: [List<Integer>],
  multiple: Int,
  zs: [Int],
  bound: Int,
  rest_bound: Int,
) {
  require completes_square(form, rest, multiple, zs), multiple > 0, form[0][0].value() > 0
  require value_at(form, zs) <= bound, form[0][0].value() * bound < multiple * (rest_bound + 1)
  claim value_at(rest, zs[1..]) <= rest_bound

  root = form[0][0].value() * zs[0] + dot(form[0][1..], zs[1..])
  prove root * root >= 0
  prove form[0][0].value() * value_at(form, zs) <= form[0][0].value() * bound
  prove multiple * value_at(rest, zs[1..]) < multiple * (rest_bound + 1)
}

proof fn grows_outward(step: Int, offset: Int, near: Int, far: Int) {
  require step > 0, step * near + offset >= 0
  claim if near <= far {
    (step * near + offset) * (step * near + offset) <= (step * far + offset) * (step * far + offset)
  }
}
