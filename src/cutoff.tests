import big { Integer }
import ./cascade { Plan }
import ./helpers { fraction, whole }
import ./lattice { Dimension }
import ./merit { Fraction, Merit, Scale }

fn cutoff_for(squared_threshold: Fraction, modulus: Integer, dimension: Dimension) -> Cutoff {
  plan = Plan.of(modulus, dimension) else panic("too large")
  Cutoff(
    Bar.of_square(squared_threshold),
    Bracket(dimension, modulus),
    plan.best_squared_length(dimension),
  )
}

// `Cutoff.new` stops the program if its margins don't pass.
test "every threshold has a cutoff, however small it is" (
  limbs: [u64; 4],
  shift: u8,
  dimension: Dimension,
  above: u64,
  halvings: u16,
) {
  modulus = big.Nat.from_limbs(limbs).shr(Int(shift) + 1).to_integer().add_int(2)
  numerator = big.Nat.from_u64(above).to_integer()
  threshold = Fraction { numerator, denominator: whole(1).shl(64 + halvings % 1200) }
  cutoff = cutoff_for(threshold, modulus, dimension)
  expect cutoff.too_short < cutoff.long_enough
}

test "each power of two has a cutoff, down past the smallest float" {
  (modulus, dimension) = (each(whole(2), whole(1).shl(256)), each(2, 8))
  for halvings in 0..1100 {
    threshold = Fraction { numerator: whole(1), denominator: whole(1).shl(halvings) }
    cutoff = cutoff_for(threshold, modulus, dimension)
    expect cutoff.too_short < cutoff.long_enough
  }
}

// In dimension 8 with a modulus of 2^128, a squared length of 2^31 has a merit of 1/2.
test "a cutoff settles lengths that are clear of the threshold, and no others" {
  cutoff = cutoff_for(fraction(1, 4), whole(1).shl(128), 8)
  exact = (1.0).ldexp(31)
  lengths = Lanes {
    of: [1.0, exact - 2.0, exact - 0.5, exact, exact + 0.5, exact + 2.0, 0.0, 0.0 / 0.0],
  }

  expect cutoff.missed_in(lengths) == 0b00_0011 and cutoff.met_in(lengths) == 0b10_0000
}

test "every merit has a cutoff in every dimension" (
  limbs: [u64; 4],
  shift: u8,
  worst: Dimension,
  length_limbs: [u64; 4],
  length_shift: u8,
) {
  modulus = big.Nat.from_limbs(limbs).shr(Int(shift) + 1).to_integer().add_int(2)
  length = big.Nat.from_limbs(length_limbs).shr(length_shift).to_integer().add_int(1)
  scale = Scale(modulus, 8)
  bar = Bar.of_merit(Merit(worst, length, modulus), scale)
  plan = Plan.of(modulus, 8) else panic("too large")
  for dimension in 2..=8 {
    cutoff = Cutoff(bar, scale.brackets[dimension - 2], plan.best_squared_length(dimension))
    expect cutoff.too_short < cutoff.long_enough
  }
}
