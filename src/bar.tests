import ./helpers { fraction, percent, whole }

// In dimension 8 with a modulus of 2^(8k), a squared length of 2^(2k - 1) has a merit of 1/2.
test "a merit that equals the threshold reaches it, and the next one down doesn't" {
  k = each(2, 16, 500)
  (bar, scale) = (Bar.of_fraction(fraction(5, 10)), Scale(whole(1).shl(8 * k), 8))
  exact = whole(1).shl(2 * k - 1)
  expect bar.is_reached_by(exact, 8, scale) and not bar.is_reached_by(exact.sub_int(1), 8, scale)
}

test "a bar agrees with the rounded merit" (dimension: Dimension, length: u8, modulus: u16) {
  merit = Merit(dimension, whole(Int(length) + 1), whole(Int(modulus) + 2)).rounded()
  scale = Scale(whole(Int(modulus) + 2), dimension)
  for threshold in 0..=100 {
    is_reached = percent(threshold).is_reached_by(whole(Int(length) + 1), dimension, scale)
    if merit > F64(threshold) / 100.0 + 1e-9 { expect is_reached }
    if merit < F64(threshold) / 100.0 - 1e-9 { expect not is_reached }
  }
}

// With a modulus of 2^(24k + 1), squared lengths of 2^(12k - 1) in dimension 4 and 2^(16k - 1) in
// dimension 3 both have a merit of 1/2.
test "a bar of 1/2 is reached by the same lengths, however it was made" {
  k = each(1, 10, 200)
  scale = Scale(whole(1).shl(24 * k + 1), 4)
  (in_three, in_four) = (whole(1).shl(16 * k - 1), whole(1).shl(12 * k - 1))
  bar = each(
    Bar.of_fraction(fraction(1, 2)),
    Bar.of_square(fraction(1, 4)),
    Bar.of_merit(Merit(3, in_three, scale.modulus), scale),
    Bar.of_merit(Merit(4, in_four, scale.modulus), scale),
  )

  for step in -1..=1 {
    expect bar.is_reached_by(in_three.add_int(step), 3, scale) == (step >= 0)
    expect bar.is_reached_by(in_four.add_int(step), 4, scale) == (step >= 0)
  }
}
