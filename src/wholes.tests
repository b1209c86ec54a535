import big { Nat }

pub fn integer_in(number: [Wholes], lane: Lane) -> Integer {
  var total = Integer.from_int(0)
  for digit in reverse number { total = total.shl(digit_bits).add_int(digit.of[lane]) }
  total
}

// The claims only say that what's left is congruent.
test "a product is reduced to about half of the modulus, however small that is" (
  a: [u64; 2],
  b: [u64; 2],
  seed: [u64; 2],
  bits: u8,
) {
  modulus = Nat.from_limbs(seed).low_bits(bits % 128).to_integer().add_int(2)
  size = modulus.magnitude.bit_length() / digit_bits + 1
  factors = [a, b].map(limbs => Nat.from_limbs(limbs).low_bits(digit_bits * size - 1).to_integer())

  var number = zero(2 * size + 2)
  add_product(edit number, in_all_lanes(factors[0]), in_all_lanes(factors[1]))
  rounded_modulus = try modulus.to_float()
  reduce(edit number, in_all_lanes(modulus), rounded_modulus)
  trim(edit number)

  left = integer_in(number, 0)
  division = factors[0].mul(factors[1]).sub(left).div_rem_floor(modulus) else panic("no modulus")
  expect division.remainder.is_zero() and number.size <= size
  expect (try left.to_float()).abs() <= 0.501 * rounded_modulus
}
