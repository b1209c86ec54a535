import ./basis { first_basis }
import ./lattice { Vector }
import ./samples { Sample, Trial }

// Bareiss's method, without the sign.
fn absolute_determinant(take rows: List<List<Integer>>) -> Integer {
  var divisor = Integer.from_int(1)
  for k in 0..rows.size {
    pivot = rows[k..].find_where(row => not row[k].is_zero()) else return Integer.from_int(0)
    rows.swap(k, k + pivot)
    for i in k + 1..rows.size {
      for j in k + 1..rows.size {
        minor = rows[i][j].mul(rows[k][k]).sub(rows[i][k].mul(rows[k][j]))
        rows[i][j] = (minor.div_rem_floor(divisor) else panic("zero pivot")).quotient
      }
    }

    divisor = rows[k][k]
  }

  divisor.abs()
}

// Rows that are in the lattice and have its determinant generate all of it. They're nearly
// perpendicular if the product of their lengths isn't far above that determinant.
fn expect_reduced_from<n>(take basis: Basis<n>, trial: Trial) {
  reduced = reduce(edit basis)
  rows = basis.rows()
  expect absolute_determinant(rows) == trial.modulus

  var product = Integer.from_int(1)
  for row in rows {
    vector = Vector.checked(row, trial.multiplier, trial.modulus) else panic("left it")
    product = product.mul(vector.squared_length)
  }

  expect product.compare(trial.modulus.pow(2).shl(n * (n - 1) / 2)) <= 0

  // The search's error bound needs these.
  model = reduced.model
  for k in 1..n {
    expect model.squared_heights[k] >= 0.48 * model.squared_heights[k - 1]
    expect model.squared_noise[k].ldexp(84) <= 100.0 * model.squared_heights[k]
  }

  if n < max_dimension { expect_reduced_from(basis.extended(reduced.link), trial) }
}

fn expect_reduced(trial: Trial) {
  basis = first_basis(trial.multiplier.magnitude, trial.modulus.magnitude)
  expect_reduced_from(basis, trial)
}

test "reduction keeps the lattice, and leaves rows that are nearly perpendicular" (sample: Sample) {
  expect_reduced(sample.trial())
}

test "reduction keeps the lattice and shortens its rows where a float can't hold an entry" {
  sample = Sample {
    bits: 255,
    is_power_of_two: true,
    shape: each(samples.Shape.all),
    seed: u32(each(0..3)),
  }

  expect_reduced(sample.trial(scale: 10))
}
