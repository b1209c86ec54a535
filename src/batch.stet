// Exact bases in dimension n for a few dozen candidates, in groups of eight lanes.
//
// Whatever weights it's given, a batch's rows stay in their lattices: each change either is exact
// or isn't made. A lane that has no candidate holds anything, and its results are ignored.
import ./digits { carry_out, max_places, max_weight, places_for, radix, unit_of }
import ./lanes {
  Lanes, Packing, all_lanes, group_of, rounder, if_less, lane_count, store, sum_of_magnitudes,
  where_less, zero_matrix, zero_row, zeros,
}

// A u64 has a bit for each candidate of the largest batch.
pub const max_groups = 8
pub const batch_size = max_groups * lane_count

// A step for one group has to wait for a division, so the processor is given several groups to
// overlap. Larger matrices need fewer, and more wouldn't fit in its first cache. So a batch's
// groups have at most this many rows between them.
const max_rows = 24

pub inline fn groups_in<n>() -> Size { min(max_rows / n, max_groups) }

// One number for each candidate, and room for a last group of lanes to spill over. An array's size
// can't call `groups_in`, so this repeats it.
pub type Strip<n> = [F64; lane_count * (min(max_rows / n, max_groups) + 1)]

pub inline fn zero_strip<n>() -> Strip<n> { zero_array() }

inline fn zero_array<size>() -> [F64; size] { [0.0; size] }

// The digits of one place for all of the groups come before the next place's.
inline fn index<n>(place: Int, group: Int) -> Int { place * groups_in<n>() + group }

// Digits past a number's size mean nothing.
pub type Batch<n> {
  dimension: Size,
  pub readonly count: Size = 0,
  strips: List<Strip<n>>,  // Each place of the multipliers, and then the notes.

  // What the candidates brought from the dimension before, by place, column and row.
  old_rows: List<[[Strip<n>; n - 1]; n - 1]> = [],
  old_size: Size = 0,
  old_links: List<[Strip<n>; n - 2]> = [],
  old_link_size: Size = 0,

  planes: List<[[Lanes; n]; n]> = [],  // Digits of the rows, by column and then by row.
  sizes: [Size; n] = [0; n],           // How many places each column has.
  links: List<[Lanes; n - 1]> = [],    // Digits of a vector, apart from its last coordinate of 1.
  pub readonly link_size: Size = 0,
}

// Multipliers will have `size` places.
pub fn Batch.new<n>(size: Size) -> Batch<n> {
  var batch = Batch<n> { dimension: n, strips: List.filled(size + 1, zero_strip<n>()) }

  // Rows and links are nearly always this short. Lists that grew to it would leave garbage behind.
  row_size = size.ceil_div(n - 1)
  batch.planes.reserve(index<n>(row_size + 2, 0))
  if n > 2 {
    batch.old_rows.reserve(row_size + 1)
    batch.links.reserve(index<n>(size.ceil_div(n - 2) + 2, 0))
  }

  batch
}

// This is n. A loop that counts to it isn't unrolled for a large matrix, where that would make more
// code than the processor's caches can feed it.
pub inline fn Batch.column_count(self) -> Size {
  if n <= 3 { n } else { @dimension }
}

pub inline fn Batch.is_full(self) -> Bool { @count == groups_in<n>() * lane_count }

pub inline fn Batch.group_count(self) -> Size { @count.ceil_div(lane_count) }

pub inline fn Batch.multiplier_size(self) -> Size { @strips.size - 1 }

pub inline fn Batch.multiplier_digit(self, at: Size, place: Int) -> F64 { @strips[place][at] }

// These go along with the candidates, for the batch's owner.
pub inline fn Batch.notes(self) -> edit Strip<n> { @strips[@strips.size - 1] }

pub inline fn Batch.clear(edit self) { (@count, @old_size, @old_link_size) = (0, 0, 0) }

pub inline fn Batch.add(edit self, digit: fn(Size) -> F64) {
  for place in 0..@multiplier_size() { @strips[place][@count] = digit(place) }
  @count += 1
}

// Fills an empty batch with `count` candidates, and leaves other numbers in their place. There has
// to be a strip for each place of the multipliers, and one for the notes.
pub inline fn Batch.fill(edit self, edit strips: List<Strip<n>>, count: Size) {
  require strips.size == @strips.size

  swap(edit @strips, edit strips)
  @count = count
}

inline fn Batch.make_room(edit self, size: Size) {
  if @planes.size < index<n>(size, 0) { @grow_planes(size) }
}

inline fn Batch.make_link_room(edit self, size: Size) {
  if @links.size < index<n>(size, 0) { @grow_links(size) }
}

fn Batch.grow_planes(edit self, size: Size) { @planes.grow_to(index<n>(size, 0), zero_matrix<n>()) }

fn Batch.grow_links(edit self, size: Size) { @links.grow_to(index<n>(size, 0), zero_row<n - 1>()) }

// Gives a column at least `size` places.
inline fn Batch.widen(edit self, column: Int, size: Size) {
  if @sizes[column] < size { @pad_column(column, size) }
}

simd fn Batch.pad_column(edit self, column: Int, size: Size) {
  @make_room(size)
  for place in @sizes[column]..size {
    for group in 0..@group_count() {
      store(edit @planes[index<n>(place, group)][column], zero_row<n>())
    }
  }

  @sizes[column] = size
}

inline fn Batch.widen_links(edit self, size: Size) {
  if @link_size < size { @pad_links(size) }
}

simd fn Batch.pad_links(edit self, size: Size) {
  @make_link_room(size)
  for place in @link_size..size {
    for group in 0..@group_count() {
      store(edit @links[index<n>(place, group)], zero_row<n - 1>())
    }
  }

  @link_size = size
}

// A change of basis for one group, and what comes of it.
pub data Change<n> {
  weights: [[Lanes; n]; n],  // Whole numbers. Each new row is a row of these times the old rows.
  rounded: [[Lanes; n]; n],  // The new rows. Each entry is right to within 2^-51 of itself.
}

// Gives each lane the rows (m, 0) and (-a, 1). This is how dimension 2 begins.
pub inline fn Batch.start(edit self, modulus: [F64], edit changes: [Change<n>]) {
  @make_room(modulus.size)
  for group, edit change in changes {
    var totals = zero_row<2>()
    for place, digit in modulus {
      edit digits = @planes[index<n>(place, group)][0]
      (first, second) = (all_lanes(digit), -group_of(@strips[place], group))
      (digits[0], digits[1]) = (first, second)
      (totals[0], totals[1]) = (totals[0] + first, totals[1] + second)
    }

    for row in 0..2 {
      @planes[group][1][row] = all_lanes(F64(row))
      (change.rounded[row][0], change.rounded[row][1]) = (totals[row], all_lanes(F64(row)))
    }
  }

  (@sizes[0], @sizes[1]) = (modulus.size, 1)
}

// Moves the candidates that `chosen` has bits for into the next dimension, until `next` is full,
// and clears their bits. As in basis.stet, each row gets a 0 after it, and the link a 0 before it.
// `start_links` does the rest.
pub inline fn Batch.move_up(edit self, edit chosen: u64, edit next: Batch<n + 1>) {
  var size = next.old_size
  for column in 0..n { size = max(size, @sizes[column]) }
  for column in 0..@column_count() { @widen(column, size) }
  if n > 2 { @widen_links(next.old_link_size) }
  if next.old_size < size or next.old_link_size < @link_size {
    next.expect_places(size, @link_size)
  }

  var count = next.count
  for group in 0..@group_count() {
    room = groups_in<n + 1>() * lane_count - count
    if room <= 0 { break }

    packing = Packing(u8.wrap(chosen >> (lane_count * group)), room)
    for place, edit strip in next.strips {
      packing.pack(group_of(@strips[place], group), edit strip, count)
    }

    for place, edit to in next.old_rows[..size] {
      plane = @planes[index<n>(place, group)]
      for column in 0..@column_count() {
        for row in 0..n {
          packing.pack(plane[column][row], edit to[column][row], count)
        }
      }
    }

    for place, edit to in next.old_links[..@link_size] {
      link = @links[index<n>(place, group)]
      for column in 0..n - 1 { packing.pack(link[column], edit to[column], count) }
    }

    chosen &= ~(u64(packing.taken) <<% (lane_count * group))
    count += packing.taken.count_ones()
  }

  next.count = count
}

// Makes room for longer rows and links, and gives zeros to the candidates that are already here.
fn Batch.expect_places(edit self, size: Size, link_size: Size) {
  if @count > 0 {
    @old_rows.truncate(@old_size)
    @old_links.truncate(@old_link_size)
  }

  if @old_rows.size < size { @old_rows.grow_to(size, [[zero_strip<n>(); n - 1]; n - 1]) }
  if @old_links.size < link_size { @old_links.grow_to(link_size, [zero_strip<n>(); n - 2]) }
  (@old_size, @old_link_size) = (size, link_size)
}

// Takes in the rows and links of candidates that have moved up. In dimension 3, the links are all
// (0, -a, 1). Rounds the rows, and the links after them, leaving out the last coordinate.
pub inline fn Batch.start_links(edit self, edit changes: [Change<n>]) {
  @link_size = if n == 3 { @multiplier_size() } else { @old_link_size }
  @sizes = [@old_size; n]
  @make_room(@old_size)
  @make_link_room(@link_size)
  for group, edit change in changes {
    var link_totals = zero_row<n - 1>()
    for place in 0..@link_size {
      edit link = @links[index<n>(place, group)]
      link[0] = zeros()
      for column in 1..n - 1 {
        digit = if n == 3 {
          -group_of(@strips[place], group)
        } else {
          group_of(@old_links[place][column - 1], group)
        }

        link[column] = digit
        link_totals[column] += digit
      }
    }

    for column in 0..n - 1 { change.rounded[n - 1][column] = link_totals[column] }
    for column in 0..@column_count() - 1 {
      var totals = zero_row<n - 1>()
      for place, old_plane in @old_rows[..@old_size] {
        edit digits = @planes[index<n>(place, group)][column]
        for row in 0..n - 1 {
          digit = group_of(old_plane[column][row], group)
          digits[row] = digit
          totals[row] += digit
        }
      }

      for row in 0..n - 1 { change.rounded[row][column] = totals[row] }
    }
  }
}

// Adds multiples of the other rows to each link, by the last row of each change's weights. Those
// are rounded to the unit of `offset`, and lanes where they're too large are left alone. So are all
// of the lanes, if a basis has grown too long for floats.
pub inline fn Batch.add_to_links(edit self, offset: Size, edit changes: [Change<n>]) {
  products_end = offset + @sizes[0]
  if products_end > max_places { return }

  end = max(@link_size, products_end)
  @widen_links(end)
  @make_link_room(end + 1)

  var largest = zeros()
  (unit, limit) = (unit_of(offset), all_lanes(max_weight * unit_of(offset)))
  for group, edit change in changes {
    var weights = zero_row<n - 1>(), carries = zero_row<n - 1>(), totals = zero_row<n - 1>()
    for row in 0..n - 1 { weights[row] = change.weights[n - 1][row].rounded_to(unit) }
    total = sum_of_magnitudes(weights)
    for row in 0..n - 1 { weights[row] = if_less(total, limit, weights[row], zeros()) }

    for place in 0..offset {
      for column in 0..n - 1 { totals[column] += @links[index<n>(place, group)][column] }
    }

    var next_unit = unit
    for place in offset..end {
      next_unit *= radix
      edit link = @links[index<n>(place, group)]
      var sums = zero_row<n - 1>()
      store(edit sums, link)
      if place < products_end {
        plane = @planes[index<n>(place - offset, group)]
        for row in 0..n - 1 {
          for column in 0..n - 1 {
            sums[column] = sums[column].plus_product(weights[row], plane[column][row])
          }
        }
      }

      for column in 0..n - 1 {
        digit = carry_out(sums[column] + carries[column], next_unit, edit carries[column])
        link[column] = digit
        totals[column] += digit
      }
    }

    store(edit @links[index<n>(end, group)], carries)
    for column in 0..n - 1 {
      rounded = totals[column] + carries[column]
      change.rounded[n - 1][column] = rounded
      largest = largest.or_higher(rounded.abs())
    }
  }

  // Digits before the offset may not be balanced, so those after them may not be zero.
  size = max(places_for(largest), offset + 1)
  @link_size = end + 1
  @widen_links(size)
  @link_size = size
}

// Completes each basis, with a copy of its link as the last row.
pub inline fn Batch.append_links(edit self, edit changes: [Change<n>]) {
  for column in 0..@column_count() - 1 { @widen(column, @link_size) }
  @sizes[n - 1] = 1
  for group, edit change in changes {
    for place in 0..@link_size {
      at = index<n>(place, group)
      for column in 0..n - 1 { @planes[at][column][n - 1] = @links[at][column] }
    }

    for place in @link_size..@sizes[0] {
      for column in 0..n - 1 { @planes[index<n>(place, group)][column][n - 1] = zeros() }
    }

    for row in 0..n {
      last = all_lanes(if row == n - 1 { 1.0 } else { 0.0 })
      @planes[group][n - 1][row] = last
      change.rounded[row][n - 1] = last
    }
  }
}

// Applies each group's change, except in lanes where its weights are too large to be exact.
// Returns false if there were any. No lane changes if a basis has grown too long for floats.
pub inline fn Batch.transform(edit self, edit changes: [Change<n>]) -> Bool {
  limit = if @sizes.any(size => size > max_places) { 0.0 } else { max_weight }
  var is_complete = true
  for edit change in changes {
    if drop_inexact(edit change.weights, limit) { is_complete = false }
  }

  for column in 0..@column_count() { @transform_column(column, edit changes) }

  is_complete
}

inline fn Batch.transform_column(edit self, column: Int, edit changes: [Change<n>]) {
  require 0 <= column < n

  size = @sizes[column]
  @make_room(size + 1)

  // Each place has to wait for the last one's carry, so small matrices go a few groups at a time.
  var largest = zeros(), group = 0
  if n <= 3 {
    while group + 8 / n <= changes.size {
      @transform_groups<8 / n>(column, group, edit changes, edit largest)
      group += 8 / n
    }
  }

  for last in group..changes.size {
    @transform_groups<1>(column, last, edit changes, edit largest)
  }

  new_size = places_for(largest)
  @sizes[column] = size + 1
  @widen(column, new_size)
  @sizes[column] = new_size
}

inline fn Batch.transform_groups<n, count>(
  edit self,
  column: Int,
  first: Int,
  edit all_changes: [Change<n>],
  edit largest: Lanes,
) {
  size = @sizes[column]
  edit changes = all_changes[first..first + count]
  var sums = zero_row<count * n>(), totals = zero_row<count * n>()
  var place = 0, large = all_lanes(rounder * radix)
  loop {
    edit planes = @planes[index<n>(place, first)..index<n>(place, first) + count]
    for k in 0..n {
      for group in 0..count {
        digit = copy planes[group][column][k]
        for row in 0..n {
          sums[group * n + row] =
            sums[group * n + row].plus_product(changes[group].weights[row][k], digit)
        }
      }
    }

    for group in 0..count {
      for row in 0..n {
        sum = copy sums[group * n + row]
        carry = sum + large - large
        planes[group][column][row] = sum - carry
        totals[group * n + row] += sum - carry
        sums[group * n + row] = carry
      }
    }

    (place, large) = (place + 1, large * radix)
    if place >= size { break }
  }

  for group in 0..count {
    for row in 0..n {
      @planes[index<n>(size, first + group)][column][row] = sums[group * n + row]
      total = totals[group * n + row] + sums[group * n + row]
      changes[group].rounded[row][column] = total
      largest = largest.or_higher(total.abs())
    }
  }
}

// Writes the sum of one group's rows, each times a small weight, with the same number of balanced
// digits for each coordinate. That has to be enough to hold it.
pub inline fn Batch.combine(self, group: Int, weights: [Lanes], edit coordinates: [Lanes]) {
  size = coordinates.size / n
  for column in 0..n {
    var carry = zeros()
    for place in 0..size {
      var sum = carry
      if place < @sizes[column] {
        digits = @planes[index<n>(place, group)][column]
        for row in 0..n { sum = sum.plus_product(weights[row], digits[row]) }
      }

      coordinates[column * size + place] = carry_out(sum, unit_of(place + 1), edit carry)
    }
  }
}

inline fn drop_inexact<n>(edit weights: [[Lanes; n]; n], limit: F64) -> Bool {
  var exact = (u64(1) << lane_count) - 1
  for row in 0..n {
    exact &= where_less(sum_of_magnitudes(weights[row]), all_lanes(limit))
  }

  if exact == (u64(1) << lane_count) - 1 { return false }

  leave_unchanged(edit weights, ~exact)
  true
}

simd fn leave_unchanged<n>(edit weights: [[Lanes; n]; n], chosen: u64) {
  for lane in 0..lane_count {
    if (chosen >> lane) & 1 == 0 { continue }
    for row in 0..n {
      for k in 0..n {
        weights[row][k].of[lane] = if row == k { 1.0 } else { 0.0 }
      }
    }
  }
}
