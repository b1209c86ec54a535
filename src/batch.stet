// Exact bases in dimension n for a few dozen candidates, in groups of eight lanes.
//
// Whatever weights it's given, a batch's rows stay in their lattices: each change either is exact
// or isn't made. A lane that has no candidate holds anything, and its results are ignored.
import masks
import ./digits { carry_out, max_weight, places_for, radix, unit_of }
import ./lanes { Lanes, all_lanes, if_less, lane_count, sum_of_magnitudes, zeros }

// A u64 has a bit for each candidate of the largest batch.
pub const max_groups = 8
pub const batch_size = max_groups * lane_count

// A step for one group has to wait for a division, so the processor is given several groups to
// overlap. Larger matrices need fewer, and more wouldn't fit in its first cache.
pub inline fn groups_in<n>() -> Size {
  if n <= 3 { max_groups } else if n <= 5 { 4 } else { 2 }
}

// In each list of digits, those of one place for all of the groups come before the next place's.
// Digits past a number's size are zero.
pub type Batch<n> {
  pub readonly count: Size = 0,
  multipliers: List<Lanes>,
  planes: List<[[Lanes; n]; n]> = [],  // Digits of the rows, by column and then by row.
  sizes: [Size; n] = [0; n],           // How many places each column has.
  links: List<[Lanes; n]> = [],        // Digits of a vector whose last coordinate is 1.
  pub readonly link_size: Size = 0,
}

// Multipliers will have `size` places.
pub fn Batch.new<n>(size: Size) -> Batch<n> {
  Batch<n> { multipliers: List.filled(size * groups_in<n>(), zeros()) }
}

inline fn index<n>(place: Int, group: Int) -> Int { place * groups_in<n>() + group }

pub inline fn Batch.is_full(self) -> Bool { @count == groups_in<n>() * lane_count }

pub inline fn Batch.group_count(self) -> Size { @count.ceil_div(lane_count) }

pub inline fn Batch.multiplier_size(self) -> Size { @multipliers.size / groups_in<n>() }

pub inline fn Batch.multiplier_digit(self, at: Size, place: Int) -> F64 {
  @multipliers[index<n>(place, at / lane_count)].of[at % lane_count]
}

inline fn Batch.make_room(edit self, size: Size) {
  if @planes.size < index<n>(size, 0) { @grow(size) }
}

fn Batch.grow(edit self, size: Size) {
  @planes.grow_to(index<n>(size, 0), [[zeros(); n]; n])
  @links.grow_to(index<n>(size, 0), [zeros(); n])
}

pub inline fn Batch.add(edit self, digit: fn(Size) -> F64) {
  for place in 0..@multiplier_size() {
    @multipliers[index<n>(place, @count / lane_count)].of[@count % lane_count] = digit(place)
  }

  @count += 1
}

// Fills an empty batch with `count` multipliers, whose digits are laid out as its own are.
pub inline fn Batch.fill(edit self, multipliers: [Lanes], count: Size) {
  @multipliers.copy_from(multipliers)
  @count = count
}

// Gives every lane the row (m, 0) and the link (-a, 1). This is how dimension 2 begins.
pub inline fn Batch.start(edit self, modulus: [F64]) {
  @make_room(modulus.size)
  for place, digit in modulus {
    for group in 0..@group_count() { @planes[index<n>(place, group)][0][0] = all_lanes(digit) }
  }

  @sizes[0] = modulus.size
  @link_to_multipliers()
}

// Makes each link (..., 0, -a, 1).
pub inline fn Batch.link_to_multipliers(edit self) {
  @link_size = @multiplier_size()
  @make_room(@link_size)
  for group in 0..@group_count() {
    for place in 0..@link_size {
      @links[index<n>(place, group)][n - 2] = -@multipliers[index<n>(place, group)]
    }

    @links[group][n - 1] = all_lanes(1.0)
  }
}

// Moves the candidates that `chosen` has bits for into the next dimension, until `next` is full,
// and clears their bits. As in basis.stet, each row gets a 0 after it, and the link a 0 before it.
// The links of dimension 2 are left for `link_to_multipliers`, which is quicker.
pub inline fn Batch.move_up(
  self,
  edit chosen: u64,
  edit next: Batch<n + 1>,
  on_move: fn(Size, Size),
) {
  var size = 0
  for column in 0..n {
    size = max(size, @sizes[column])
    next.sizes[column] = max(next.sizes[column], @sizes[column])
  }

  if n > 2 { next.link_size = max(next.link_size, @link_size) }
  next.make_room(max(size, next.link_size))
  while chosen != 0 and not next.is_full() {
    from = masks.first_set_bit(chosen)
    chosen = masks.clear_first_set_bit(chosen)
    (group, lane) = (from / lane_count, from % lane_count)
    (to_group, to_lane) = (next.count / lane_count, next.count % lane_count)
    for place in 0..size {
      plane = @planes[index<n>(place, group)]
      edit to = next.planes[index<n + 1>(place, to_group)]
      for column in 0..n {
        for row in 0..n { to[column][row].of[to_lane] = plane[column][row].of[lane] }
      }
    }

    if n > 2 {
      for place in 0..@link_size {
        link = @links[index<n>(place, group)]
        edit to = next.links[index<n + 1>(place, to_group)]
        for column in 0..n { to[column + 1].of[to_lane] = link[column].of[lane] }
      }
    }

    on_move(from, next.count)
    next.add(place => @multipliers[index<n>(place, group)].of[lane])
  }
}

pub inline fn Batch.clear(edit self) {
  for group in 0..@group_count() {
    for column in 0..n {
      for place in 0..@sizes[column] { @planes[index<n>(place, group)][column] = [zeros(); n] }
    }

    for place in 0..@link_size { @links[index<n>(place, group)] = [zeros(); n] }
  }

  (@count, @sizes, @link_size) = (0, [0; n], 0)
}

// Returns the rows so far, and then the link, with each entry rounded to a float.
pub inline fn Batch.round_start(self, group: Int, edit rounded: [[Lanes; n]; n]) {
  for column in 0..n {
    var totals = [zeros(); n]
    for place in 0..@sizes[column] {
      for row in 0..n - 1 { totals[row] += @planes[index<n>(place, group)][column][row] }
    }

    for row in 0..n - 1 { rounded[row][column] = totals[row] }
  }

  rounded[n - 1] = @rounded_link(group)
}

inline fn Batch.rounded_link(self, group: Int) -> [Lanes; n] {
  var totals = [zeros(); n]
  for place in 0..@link_size {
    for column in 0..n { totals[column] += @links[index<n>(place, group)][column] }
  }

  totals
}

// Adds multiples of the first n - 1 rows to each link. The weights are rounded to the unit of
// `offset`, and lanes where they're too large are left alone. `on_link` gets each rounded result.
pub inline fn Batch.add_to_links(
  edit self,
  offset: Size,
  weights_of: fn(Int) -> [Lanes; n],
  on_link: fn(Int, [Lanes; n]),
) {
  var end = @link_size
  for column in 0..n - 1 { end = max(end, offset + @sizes[column]) }
  @make_room(end + 2)
  @link_size = end + 1

  var largest = zeros()
  for group in 0..@group_count() {
    var weights = weights_of(group)
    for row in 0..n - 1 { weights[row] = weights[row].rounded_to(unit_of(offset)) }
    weights[n - 1] = zeros()
    (total, limit) = (sum_of_magnitudes(weights), all_lanes(max_weight * unit_of(offset)))
    for row in 0..n - 1 { weights[row] = if_less(total, limit, weights[row], zeros()) }

    var carries = [zeros(); n]
    for place in offset..end {
      plane = @planes[index<n>(place - offset, group)]
      edit link = @links[index<n>(place, group)]
      for column in 0..n - 1 {
        var sum = link[column]
        for row in 0..n - 1 { sum = sum.plus_product(weights[row], plane[column][row]) }
        link[column] = carry_out(sum + carries[column], unit_of(place + 1), edit carries[column])
      }
    }

    @links[index<n>(end, group)] = carries
    rounded = @rounded_link(group)
    for column in 0..n { largest = largest.or_higher(rounded[column].abs()) }
    on_link(group, rounded)
  }

  // Digits before the offset may not be balanced.
  @link_size = max(places_for(largest.highest()), offset + 1)
}

// Completes each basis, with a copy of its link as the last row.
pub inline fn Batch.append_links(edit self) {
  for group in 0..@group_count() {
    for place in 0..@link_size {
      at = index<n>(place, group)
      for column in 0..n { @planes[at][column][n - 1] = @links[at][column] }
    }
  }

  for column in 0..n - 1 { @sizes[column] = max(@sizes[column], @link_size) }
  @sizes[n - 1] = 1
}

// A change of basis for one group, and what comes of it.
pub data Change<n> {
  weights: [[Lanes; n]; n],  // Whole numbers. Each new row is a row of these times the old rows.
  rounded: [[Lanes; n]; n],  // The new rows. Each entry is right to within 2^-51 of itself.
}

// Applies each group's change, except in lanes where its weights are too large to be exact.
pub inline fn Batch.transform(edit self, edit changes: [Change<n>]) {
  for column in 0..n { @make_room(@sizes[column] + 2) }
  for edit change in changes { drop_inexact(edit change.weights) }
  for column in 0..n {
    size = @sizes[column]
    var largest = zeros()
    for group, edit change in changes {
      var carries = [zeros(); n], totals = [zeros(); n], next_unit = radix
      for place in 0..size {
        edit digits = @planes[index<n>(place, group)][column]
        before = copy digits
        for row in 0..n {
          var sum = carries[row]
          for k in 0..n { sum = sum.plus_product(change.weights[row][k], before[k]) }
          digit = carry_out(sum, next_unit, edit carries[row])
          digits[row] = digit
          totals[row] += digit
        }

        next_unit *= radix
      }

      @planes[index<n>(size, group)][column] = carries
      for row in 0..n {
        total = totals[row] + carries[row]
        change.rounded[row][column] = total
        largest = largest.or_higher(total.abs())
      }
    }

    @sizes[column] = places_for(largest.highest())
  }
}

inline fn drop_inexact<n>(edit weights: [[Lanes; n]; n]) {
  var exact = (u64(1) << lane_count) - 1
  for row in 0..n {
    exact &= lanes.where_less(sum_of_magnitudes(weights[row]), all_lanes(max_weight))
  }

  if exact != (u64(1) << lane_count) - 1 { leave_unchanged(edit weights, ~exact) }
}

fn leave_unchanged<n>(edit weights: [[Lanes; n]; n], chosen: u64) {
  for lane in 0..lane_count {
    if (chosen >> lane) & 1 == 0 { continue }
    for row in 0..n {
      for k in 0..n {
        weights[row][k].of[lane] = if row == k { 1.0 } else { 0.0 }
      }
    }
  }
}
