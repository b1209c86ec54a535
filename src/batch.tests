import big { Integer, Nat }
import ./digits { digits_of, integer_of }
import ./helpers { plus_multiple, whole }

pub fn rows_in<n>(batch: Batch<n>, at: Size) -> List<List<Integer>> {
  List.filled_by(n, row => List.filled_by(n, column => {
    integer_of(List.filled_by(batch.sizes[column], place => {
      batch.planes[index<n>(place, at / lane_count)][column][row].of[at % lane_count]
    }))
  }))
}

fn product<n>(weights: [[Int; n]; n], rows: [List<Integer>]) -> List<List<Integer>> {
  List.filled_by(n, row => {
    var sum = List.filled(n, whole(0))
    for k in 0..n { sum = plus_multiple(sum, whole(weights[row][k]), rows[k]) }
    sum
  })
}

fn changes_for<n>(batch: Batch<n>) -> List<Change<n>> {
  List.filled(batch.group_count(), Change<n> {
    weights: zero_matrix<n>(),
    rounded: zero_matrix<n>(),
  })
}

// Applies the weights in every lane, and checks the last candidate against big integers.
fn expect_transform<n>(edit batch: Batch<n>, weights: [[Int; n]; n]) {
  at = batch.count - 1
  is_exact = weights.all(row => F64(row.sum(weight => weight.abs())) < max_weight)
  expected = if is_exact { product(weights, rows_in(batch, at)) } else { rows_in(batch, at) }

  var changes = changes_for(batch)
  for edit change in changes {
    for row in 0..n {
      for k in 0..n { change.weights[row][k] = all_lanes(F64(weights[row][k])) }
    }
  }

  expect batch.transform(edit changes) == is_exact
  expect rows_in(batch, at) == expected
  for row in 0..n {
    for column in 0..n {
      exact = expected[row][column].to_float() else panic("too large")
      rounded = changes[at / lane_count].rounded[row][column].of[at % lane_count]
      expect (rounded - exact).abs() <= exact.abs().ldexp(-51)
    }
  }
}

// Weights at which sums are largest, or just too large.
type Weight = zero | one | half_of_most | minus_half_of_most | too_large | other(i32)

fn Weight.value(self) -> Int {
  match self {
    :zero => 0
    :one => 1
    :half_of_most => (1 << 26) - 513
    :minus_half_of_most => 513 - (1 << 26)
    :too_large => (1 << 27) + 1
    :other(value) => Int(value) >> 6
  }
}

fn values<n>(weights: [[Weight; n]; n]) -> [[Int; n]; n] {
  var numbers = [[0; n]; n]
  for row in 0..n {
    for k in 0..n { numbers[row][k] = weights[row][k].value() }
  }

  numbers
}

type Offset = Int where 0 <= it <= 3

test "a batch agrees with rows of big integers" (
  limbs: [u64; 4],
  is_full_of_ones: Bool,
  firsts: [[[Weight; 2]; 2]; 3],
  link_weights: [Weight; 2],
  offset: Offset,
  seconds: [[[Weight; 3]; 3]; 3],
) {
  multiplier = if is_full_of_ones {
    Nat.from_limbs([u64.max_value(); 2])
  } else {
    Nat.from_limbs(limbs[..2])
  }

  modulus = Nat.from_limbs(limbs[2..])
  minus_a = multiplier.to_integer().neg()
  var batch = Batch.new<2>(5)
  for _ in 0..10 { batch.add(_ => 0.0) }
  batch.add(place => digits.digit_at(multiplier.limbs, place))
  var changes = changes_for(batch)
  batch.start(digits_of(modulus, 5), edit changes)
  expect rows_in(batch, 10) == [[modulus.to_integer(), whole(0)], [minus_a, whole(1)]]
  for weights in firsts { expect_transform(edit batch, values(weights)) }

  var next = Batch.new<3>(5), chosen: u64 = 0b100_0000_0010
  batch.move_up(edit chosen, edit next)
  var next_changes = changes_for(next)
  next.start_links(edit next_changes)
  (first, second) = (link_weights[0].value(), link_weights[1].value())
  unit = all_lanes(unit_of(offset))
  next_changes[0].weights[2] = [unit * F64(first), unit * F64(second), unit]
  next.add_to_links(offset, edit next_changes)
  next.append_links(edit next_changes)

  var rows = rows_in(batch, 10).map(row => row + [whole(0)])
  var link: List<Integer> = [whole(0), minus_a, whole(1)]
  if F64(first.abs() + second.abs()) < max_weight {
    link = plus_multiple(link, whole(first).shl(26 * offset), rows[0])
    link = plus_multiple(link, whole(second).shl(26 * offset), rows[1])
  }

  rows.push(link)
  expect chosen == 0 and rows_in(next, 1) == rows
  for weights in seconds { expect_transform(edit next, values(weights)) }
}

test "candidates move up in order, however they're spread over groups and batches" (
  masks: [u64; 3],
) {
  var next = Batch.new<4>(1), moved = List<F64>(), expected = List<F64>()
  for round, mask in masks {
    var batch = Batch.new<3>(1), chosen = mask
    for at in 0..batch_size {
      batch.add(_ => F64(round * batch_size + at))
      if (mask >> at) & 1 == 1 { expected.push(F64(round * batch_size + at)) }
    }

    loop {
      batch.move_up(edit chosen, edit next)
      if next.is_full() or round == 2 {
        for at in 0..next.count { moved.push(next.multiplier_digit(at, 0)) }
        next.clear()
      }

      if chosen == 0 { break }
    }
  }

  expect moved == expected
}

// Each step makes the rows 26 bits longer.
test "rows stop growing before their floats can overflow" {
  var batch = Batch.new<2>(1)
  batch.add(_ => 3.0)
  var changes = changes_for(batch)
  batch.start([7.0], edit changes)
  weights = [[1 << 26, 1], [1, 1 << 26]]
  while batch.sizes.all(size => size <= max_places) { expect_transform(edit batch, weights) }

  rows = rows_in(batch, 0)
  changes[0].weights = [[all_lanes(radix), all_lanes(1.0)], [all_lanes(1.0), all_lanes(radix)]]
  expect not batch.transform(edit changes) and rows_in(batch, 0) == rows

  var next = Batch.new<3>(1), chosen: u64 = 1
  batch.move_up(edit chosen, edit next)
  var next_changes = changes_for(next)
  next.start_links(edit next_changes)
  offset = each(0..4)
  next_changes[0].weights[2] = [all_lanes(unit_of(offset)); 3]
  next.add_to_links(offset, edit next_changes)
  next.append_links(edit next_changes)
  expect rows_in(next, 0) == rows.map(row => row + [whole(0)]) + [[whole(0), whole(-3), whole(1)]]
}
