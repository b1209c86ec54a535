import random
import ./batch { rows_in }
import ./digits { digit_at, integer_of }
import ./lanes { lane_count }
import ./lattice { Vector }
import ./samples { Sample, Shape }

// A rejection rests on the rows that a judge is shown, even where their reduction went badly. This
// checks them in every lane, and stops a few candidates in each dimension.
type Auditor { modulus: Integer, seen: List<(Int, Text)> = [] }

fn goes_on(multiplier: Integer, dimension: Int) -> Bool {
  (multiplier.magnitude.count_ones() + dimension) % 9 != 0
}

Auditor is Judge {
  fn judge<n>(edit self, edit batch: Batch<n>, reduced: [Change<n>]) -> u64 {
    var passed: u64 = 0
    for at in 0..batch.count {
      multiplier = integer_of(
        List.filled_by(batch.multiplier_size(), place => batch.multiplier_digit(at, place))
      )
      for row, coordinates in rows_in(batch, at) {
        // Weights that went astray can leave a row of zeros, which the sieve draws nothing from.
        is_zero = coordinates.all(coordinate => coordinate.is_zero())
        expect is_zero or Vector.checked(coordinates, multiplier, @modulus) is not none
        for column, coordinate in coordinates {
          exact = coordinate.to_float() else panic("too large")
          rounded = reduced[at / lane_count].rounded[row][column].of[at % lane_count]
          expect (rounded - exact).abs() <= exact.abs().ldexp(-51)
        }
      }

      @seen.push((n, multiplier.decimal()))
      if goes_on(multiplier, n) { passed |= u64(1) << at }
    }

    passed
  }
}

fn expect_true_rows(sample: Sample, count: Size) {
  modulus = sample.trial().modulus
  plan = Plan.of(modulus, 8) else return
  var rng = random.new(sample.seed), expected = List<(Int, Text)>()
  var cascade = Cascade(plan), auditor = Auditor { modulus }
  for _ in 0..count {
    shape = Shape.all[rng.below(Shape.all.size)]
    trial = Sample { ..sample, shape, seed: u32(rng.below(1 << 32)) }.trial()
    multiplier = trial.multiplier.magnitude.low_bits(plan.width).to_integer()
    for dimension in 2..=8 {
      expected.push((dimension, multiplier.decimal()))
      if not goes_on(multiplier, dimension) { break }
    }

    cascade.first_batch().add(place => digit_at(multiplier.magnitude.limbs, place))
    if cascade.first_batch().is_full() { cascade.run(2, edit auditor) }
  }

  cascade.finish(edit auditor)
  expect auditor.seen.sorted() == expected.sorted()
}

test "a judge sees each candidate once in each dimension, with true rows of its lattice" (
  sample: Sample,
  count: u8,
) {
  expect_true_rows(sample, count % 16)
}

test "a judge sees each candidate once, with true rows, when the batches fill up" {
  sample = Sample {
    bits: each(19, 63, 127, 255),
    is_power_of_two: true,
    shape: :any_size,
    seed: u32(each(0..3)),
  }

  expect_true_rows(sample, 150)
}

// In the first, a basis grows in every dimension, and its carries once overflowed. In the second, a
// basis ends up with a row of zeros.
test "a judge sees each candidate once, with true rows, when a reduction goes astray" {
  expect_true_rows(
    Sample { bits: 146, is_power_of_two: false, shape: :sparse, seed: 2254285722 },
    5,
  )
  expect_true_rows(Sample { bits: 78, is_power_of_two: true, shape: :short, seed: 1000 }, 4)
}
