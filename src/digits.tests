import ./lanes { Lanes, all_lanes, zeros }

test "a number's digits add up to it" (limbs: [u64; 4]) {
  number = Nat.from_limbs(limbs)
  expect integer_of(digits_of(number, 10)) == number.to_integer()
}

test "a sum is split into a balanced digit and a carry" (sum: i32, place: u8) {
  unit = unit_of(place % 20)
  var carry = zeros()
  digit = carry_out(all_lanes(F64(sum) * unit), unit * radix, edit carry).of[0]
  expect digit + carry.of[0] == F64(sum) * unit and digit.abs() <= unit * radix / 2.0
  expect (carry.of[0] / (unit * radix)).floor() == carry.of[0] / (unit * radix)
}

test "half of a place's unit needs that place" {
  sizes = [0.0, radix / 4.0, radix / 2.0, (1.0).ldexp(128), (1.0).ldexp(129)]
  expect sizes.map(size => places_for(all_lanes(size))) == [1, 1, 2, 5, 6]
}

fn in_lanes(number: Nat, size: Size) -> List<Lanes> {
  digits_of(number, size).map(digit => all_lanes(digit))
}

test "a product is reduced to about half of the modulus, however small that is" (
  a: [u64; 2],
  b: [u64; 2],
  seed: [u64; 2],
  bits: u8,
) {
  modulus = Nat.from_limbs(seed).low_bits(bits % 128).to_integer().add_int(2)
  size = modulus.magnitude.bit_length() / digit_bits + 1
  factors = [a, b].map(limbs => Nat.from_limbs(limbs).low_bits(digit_bits * size - 1))

  var number = List.filled(2 * size + 2, zeros())
  add_product(edit number, in_lanes(factors[0], size), in_lanes(factors[1], size))
  rounded = try modulus.to_float()
  _ = reduce(edit number, in_lanes(modulus.magnitude, size), rounded)

  left = integer_of(number.map(digit => digit.of[0]))
  taken = factors[0].mul(factors[1]).to_integer().sub(left)
  division = taken.div_rem_floor(modulus) else panic("no modulus")
  expect division.remainder.is_zero()
  expect (try left.to_float()).abs() <= 0.501 * rounded
}
