import ./helpers { plus_multiple }

// Limbs at which carries begin and end.
type Limb = zero | half | below_half | full | other(u64)

fn number(limbs: [Limb]) -> Nat {
  Nat.from_limbs(limbs.map(limb => match limb {
    :zero => u64(0)
    :half => u64(1) << 63
    :below_half => (u64(1) << 63) - 1
    :full => u64.max_value()
    :other(value) => value
  }))
}

type Index = Int where 0 <= it <= 2
type Factor = Int where -(1 << 58) <= it <= 1 << 58

type Step =
  | add(target: Index, source: Index, factor: Int, shift: u8)
  | mix(target: Index, source: Index, factor: Factor)

test "a basis agrees with rows of big integers" (a: List<Limb>, m: List<Limb>, steps: List<Step>) {
  zero = Integer.from_int(0)
  one = Integer.from_int(1)
  minus_a = number(a).to_integer().neg()
  modulus = number(m).add(Nat.from_u64(2))
  first = first_basis(number(a), modulus)
  var basis = first.extended(first.link())
  var model: List<List<Integer>> = [
    [modulus.to_integer(), zero, zero],
    [minus_a, one, zero],
    [zero, minus_a, one],
  ]

  expect basis.rows() == model
  for step in steps {
    match step {
      :add(target, source, factor, shift) if target != source => {
        basis.add_multiple(target, source, factor, shift)
        multiple = Integer.from_int(factor).shl(shift)
        model[target] = plus_multiple(model[target], multiple, model[source])
      }
      :mix(target, source, factor) if target != source => {
        var matrix = [[1, 0, 0], [0, 1, 0], [0, 0, 1]]
        matrix[target][source] = factor
        matrix.swap(target, source)
        basis.transform(matrix)
        model[target] = plus_multiple(model[target], Integer.from_int(factor), model[source])
        model.swap(target, source)
      }
      else => {}
    }

    expect basis.rows() == model
    for row in 0..3 { expect is_close(basis.rounded_row(row), model[row]) }
  }
}

fn is_close(rounded: ([F64; 3], Int), row: [Integer]) -> Bool {
  (entries, exponent) = rounded
  var squared_error = Integer.from_int(0), squared_length = Integer.from_int(0)
  for column, exact in row {
    entry = Integer.from_float(entries[column]) else return false
    squared_error = squared_error.add(entry.shl(exponent).sub(exact).pow(2))
    squared_length = squared_length.add(exact.pow(2))
  }

  squared_error.shl(2 * 51).compare(squared_length) <= 0
}

test "planes are dropped as the entries shrink" {
  var basis = first_basis(Nat.from_u64(1).shl(300), Nat.from_u64(4))
  basis.add_multiple(1, 0, 1, 298)
  expect basis.planes == [[[4, 0], [0, 1]]]
}
