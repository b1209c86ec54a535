test "a float's grains are its exact value" (bits: u64) {
  number = F64.from_bits(bits % F64.infinity().bits())
  (fraction, exponent) = number.frexp()
  leading = try Integer.from_float(fraction.ldexp(53))
  expect in_grains(number).shl(53) == leading.shl(exponent + grain_bits)
}

test "the smallest float is one grain" {
  expect in_grains(0.0).is_zero() and in_grains(F64.from_bits(1)) == Integer.from_int(1)
  expect in_grains(1.0) == one_in_grains()
}
