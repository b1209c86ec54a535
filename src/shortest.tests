import random
import ./basis { first_basis }
import ./grading { Criteria }
import ./helpers { whole }
import ./reduction { reduced_rows }
import ./samples { Sample, Shape, Trial }

fn bases_of(trial: Trial) -> List<List<List<Integer>>> {
  reduced_rows(first_basis(trial.multiplier.magnitude, trial.modulus.magnitude), 8)
}

// This tests the search against a proved check, and that the check doesn't just refuse everything.
fn expect_confirmed(trial: Trial) {
  Trial { multiplier, modulus } = trial
  criteria = Criteria(modulus, 8)
  :accepted(accepted) = criteria.grade(multiplier) else panic("rejected")
  for at, rows in bases_of(trial) {
    length = accepted.vectors[at].squared_length
    expect confirms(rows, length, multiplier, modulus)
    expect not confirms(rows, length.add_int(1), multiplier, modulus)
  }
}

test "the exact check confirms the search's squared length, and refuses the next one up" (
  sample: Sample,
) {
  expect_confirmed(sample.trial())
}

test "the exact check confirms just the shortest length at real sizes, and beyond a float's range" {
  (bits, scale) = each((u8(127), 1), (u8(255), 1), (u8(255), 5))
  expect_confirmed(
    Sample { bits, is_power_of_two: true, shape: each(Shape.all), seed: 8 }.trial(scale)
  )
}

test "the exact check confirms just the shortest length for small moduli, which are full of ties" {
  modulus = each(2, 3, 16, 31)
  for multiplier in 0..=modulus {
    expect_confirmed(Trial { multiplier: whole(multiplier), modulus: whole(modulus) })
  }
}

// No vector is shorter than 1, so only the rows can be at fault.
test "the exact check refuses rows that aren't a basis of the lattice" {
  var rng = random.new(9)
  trial = Trial { multiplier: samples.below(edit rng, 64), modulus: whole(1).shl(64) }
  var rows = copy bases_of(trial)[each(0..7)]
  expect confirms(rows, whole(1), trial.multiplier, trial.modulus)

  rows[1] = each(rows[0], rows[1].map(x => x.mul_int(2)), rows[1].map(x => x.add_int(1)))
  expect not confirms(rows, whole(1), trial.multiplier, trial.modulus)
}
