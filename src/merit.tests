import ./helpers { whole }

// The densest lattices are A2, D3, D4, D5, E6, E7 and E8. Each has a shortest squared length of 2,
// and these are the squares of their determinants.
test "Hermite's constants are those of the densest lattices" {
  for at, squared_determinant in [3, 4, 4, 4, 3, 2, 1] {
    dimension = at + 2
    (above, below) = hermite_power(dimension)
    expect above * squared_determinant == below << dimension
  }
}

test "RANDU has its published merits" {
  expect Merit(2, whole(2147221514), whole(1 << 31)).rounded().to_fixed(4) == "0.9305"
  expect Merit(3, whole(118), whole(1 << 31)).rounded().to_fixed(4) == "0.0075"
}

// With a modulus of 2^(24k + 1), squared lengths of 2^(12k - 1) in dimension 4 and 2^(16k - 1) in
// dimension 3 both have a merit of 1/2.
test "merits that no float can tell apart are compared exactly" {
  k = each(1, 10, 200)
  modulus = whole(1).shl(24 * k + 1)
  scale = Scale(modulus, 4)
  in_four = Merit(4, whole(1).shl(12 * k - 1), modulus)
  step = each(-1, 0, 1)
  in_three = Merit(3, whole(1).shl(16 * k - 1).add_int(step), modulus)
  expect in_three.rounded().to_fixed(3) == "0.500"
  expect in_three.compare(in_four, scale) == step and in_four.compare(in_three, scale) == -step
  expect Merit(4, whole(1).shl(12 * k - 1).add_int(step), modulus).compare(in_four, scale) == step
}

// `Bracket.new` stops the program if its guess doesn't pass.
fn expect_narrow_brackets(modulus: Integer) {
  for bracket in Scale(modulus, 8).brackets {
    width = bracket.high.sub(bracket.low).divide_to_float(bracket.low) else panic("no bracket")
    expect width < F64(modulus.magnitude.bit_length() + 256) * 3e-14
  }
}

test "every modulus has narrow brackets" (limbs: List<u64>, shift: u8) {
  expect_narrow_brackets(big.Nat.from_limbs(limbs).shr(shift).to_integer().add_int(2))
}

test "small moduli, and those around each power of two, have narrow brackets" {
  for modulus in 2..2000 { expect_narrow_brackets(whole(modulus)) }
  for bits in List.filled_by(300, at => at + 2) + [1023, 1024, 1025, 4096, 65536] {
    for step in -1..=1 { expect_narrow_brackets(whole(1).shl(bits).add_int(step)) }
  }
}
