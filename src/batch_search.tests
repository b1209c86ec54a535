import big { Integer }
import random
import ./basis { Basis, first_basis }
import ./helpers { float, plus_multiple, whole }
import ./lattice { max_dimension }
import ./plain
import ./quadratic { gram_form, points_within }
import ./reduction { reduce, reduced_rows }
import ./samples { Sample, Trial }

fn search_in<n, finds>(rows: [List<Integer>], modulus: Integer) -> Search<n, finds> {
  var rounded = zero_matrix<n>()
  for row in 0..n {
    for column in 0..n { rounded[row][column] = all_lanes(float(rows[row][column])) }
  }

  Search.new<n, finds>(rounded, float(modulus) * float(modulus))
}

fn squared_length_of(rows: [List<Integer>], weights: [Lanes]) -> Integer {
  var sum = List.filled(rows.size, Integer.from_int(0)), total = Integer.from_int(0)
  for k, row in rows {
    sum = plus_multiple(sum, whole(whole_weight(weights[k].of[0])), row)
  }

  for x in sum { total = total.add(x.mul(x)) }
  total
}

fn whole_weight(weight: F64) -> Int { weight.to_int() else panic("not a weight") }

// Returns whether the rows are sound. If they are, the search has to be as accurate as `tolerance`
// argues, which is with a factor of 16 to spare.
fn expect_shortest<n>(rows: [List<Integer>], modulus: Integer, shortest: Integer) -> Bool {
  var measured = search_in<n, 0>(rows, modulus), finder = search_in<n, 1>(rows, modulus)
  measured.measure(0.0, all_lanes(F64.infinity()))
  found = finder.find()
  if found != 0 {
    expect squared_length_of(rows, finder.best_weights) == shortest
  }

  // Even where they aren't, it never measures a vector that the lattice doesn't have.
  ratio = measured.least.of[0] / float(shortest)
  expect ratio >= 1.0 - tolerance / 16.0
  if measured.sound != 0 { expect ratio <= 1.0 + tolerance / 16.0 }
  measured.sound != 0
}

// Skews each reduced basis a step at a time, until it's past what the search accepts.
fn expect_shortest_from<n>(
  take basis: Basis<n>,
  trial: Trial,
  lengths: [Integer],
  edit rng: random.Rng,
) {
  reduced = reduce(edit basis)
  var rows = basis.rows()
  for _ in 0..40 {
    if not expect_shortest<n>(rows, trial.modulus, lengths[n - 2]) { break }

    target = rng.below(n)
    source = (target + 1 + rng.below(n - 1)) % n
    rows[target] = plus_multiple(rows[target], whole(2 * rng.below(2) - 1), rows[source])
    rows.swap(rng.below(n), rng.below(n))
  }

  if n < max_dimension {
    expect_shortest_from(basis.extended(reduced.link), trial, lengths, edit rng)
  }
}

fn expect_shortest_for(trial: Trial, seed: u32) {
  var rng = random.new(seed)
  lengths = plain.shortest_squared_lengths(trial.multiplier, trial.modulus, max_dimension)
  basis = first_basis(trial.multiplier.magnitude, trial.modulus.magnitude)
  expect_shortest_from(basis, trial, lengths, edit rng)
}

test "the batch search finds the shortest vector of any sound basis, however skewed" (
  bits: u8,
  seed: u32,
) {
  sample = Sample { bits, is_power_of_two: false, shape: :any_size, seed }
  expect_shortest_for(sample.trial(), seed)
}

test "the batch search finds the shortest vector of a skewed basis at real sizes" {
  sample = Sample { bits: each(63, 127, 255), is_power_of_two: true, shape: :any_size, seed: 1 }
  expect_shortest_for(sample.trial(), u32(each(0..4)))
}

test "the batch search only chooses between vectors whose lengths differ by over the tolerance" {
  var rng = random.new(6)
  for step_bits in 0..90 {
    for sign in [-1, 1] {
      trial = samples.near_tie(edit rng, 100, Integer.from_int(sign).shl(step_bits))
      rows = reduced_rows(first_basis(trial.multiplier.magnitude, trial.modulus.magnitude), 2)[0]
      lengths = plain.shortest_squared_lengths(trial.multiplier, trial.modulus, 2)
      expect expect_shortest<2>(rows, trial.modulus, lengths[0])

      var search = search_in<2, 1>(rows, trial.modulus)
      found = search.find()
      if step_bits <= 100 - 32 { expect found == 0 }
      if step_bits >= 100 - 28 { expect found == 0xff }
    }
  }
}

fn whole_rows(rows: [[Int; 3]]) -> List<List<Integer>> {
  rows.map(row => row.map(x => Integer.from_int(x)))
}

// These are short enough to pass the test of their shape, but they miss some of the lattice.
test "rows that aren't a basis are never sound" {
  (first, second, third) = ([3, 1, 0], [0, 3, 1], [1, 0, 3])
  modulus = Integer.from_int(28)
  expect search_in<3, 0>(whole_rows([first, second, third]), modulus).sound == 0xff

  last = each([2, 0, 6], [3, 0, 9], [5, 1, 6], [3, 4, 1], first, [0, 0, 0])
  expect search_in<3, 0>(whole_rows([first, second, last]), modulus).sound == 0
  expect search_in<3, 0>(whole_rows([last, first, second]), modulus).sound == 0

  var search = search_in<3, 1>(whole_rows([first, second, last]), modulus)
  expect search.find() == 0
}

// The margin is argued for rows whose lengths multiply to less than 32 times the modulus.
test "a basis that's too skewed for the margin is never sound" {
  for skew in 0..100 {
    rows = whole_rows([[1, 0, 0], [0, 1, 0], [skew, 0, 1]])
    expect search_in<3, 0>(rows, Integer.from_int(1)).sound == if skew < 32 { 0xff } else { 0 }
  }
}

// Each row of these has a far smaller height than the first, as no reduced basis would. So the
// shortest vector can need a weight that's several away from its center.
fn expect_shortest_in_flat_bases<n>(edit rng: random.Rng) {
  for _ in 0..150 {
    var determinant = Integer.from_int(1), rows = List<List<Integer>>()
    for row in 0..n {
      height = if row == 0 { 10_000 } else { 300 + rng.below(3000) }
      determinant = determinant.mul_int(height)
      rows.push(
        List.filled_by(
          n,
          column => Integer.from_int(
            if column == row {
              height
            } else if column == 0 {
              rng.below(5000)
            } else if column < row {
              rng.below(300)
            } else {
              0
            }
          ),
        )
      )
    }

    if search_in<n, 0>(rows, determinant).sound == 0 { continue }

    form = gram_form(List.filled_by(n, column => rows.map(row => row[column])))
    var shortest = form[1][0]
    for found in points_within(form, form[1][0]) {
      if found.value.sign() > 0 and found.value.compare(shortest) < 0 { shortest = found.value }
    }

    expect expect_shortest<n>(rows, determinant, shortest)
  }
}

test "the batch search finds the shortest vector of a flat basis" {
  var rng = random.new(each(0..8))
  expect_shortest_in_flat_bases<3>(edit rng)
  expect_shortest_in_flat_bases<4>(edit rng)
  expect_shortest_in_flat_bases<5>(edit rng)
  expect_shortest_in_flat_bases<6>(edit rng)
}

// The rows are perpendicular, so the search would pass over the longer one if it had no slack.
test "the batch search notices a rival to the shortest vector in any row" {
  (shortest, rival) = (each(0..8), each(0..8))
  (step, is_clear) = each((1 << 7, false), (1 << 12, true))
  var determinant = Integer.from_int(1), rows = List.filled(8, List.filled(8, Integer.from_int(0)))
  for k, edit row in rows {
    row[k] = Integer.from_int(
      (1 << 40) + if k == shortest { 0 } else if k == rival { step } else { 1 << 38 }
    )
    determinant = determinant.mul(row[k])
  }

  var search = search_in<8, 1>(rows, determinant)
  expect search.find() == if is_clear or rival == shortest { 0xff } else { 0 }
}
