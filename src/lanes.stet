// Eight floats that are worked on side by side, each for a different candidate. In a `simd fn`,
// each of these operations is one instruction with AVX-512, or two with AVX2.

pub const lane_count = 8

pub type Lane = Int where 0 <= it < lane_count

pub data Lanes { of: [F64; lane_count] }

pub Lanes is vector

pub inline fn each_lane(value: fn(Lane) -> F64) -> Lanes {
  var of = [0.0; lane_count]
  for lane in 0..lane_count { of[lane] = value(lane) }
  Lanes { of }
}

pub inline fn all_lanes(value: F64) -> Lanes { Lanes { of: [value; lane_count] } }

pub inline fn zeros() -> Lanes { all_lanes(0.0) }

// A small array of Lanes stays in registers only if it's made by these, and stored by `store`.
pub inline fn zero_row<n>() -> [Lanes; n] { [Lanes { of: [0.0; lane_count] }; n] }

pub inline fn zero_matrix<n>() -> [[Lanes; n]; n] { [[Lanes { of: [0.0; lane_count] }; n]; n] }

pub inline fn store<n>(edit to: [Lanes; n], from: [Lanes; n]) {
  for k in 0..n { to[k] = from[k] }
}

pub inline fn Lanes.times(self, other: Lanes) -> Lanes { each_lane(k => @of[k] * other.of[k]) }

pub inline fn Lanes.over(self, other: Lanes) -> Lanes { each_lane(k => @of[k] / other.of[k]) }

// These two round only once.
pub inline fn Lanes.plus_product(self, a: Lanes, b: Lanes) -> Lanes {
  each_lane(k => a.of[k].mul_add(b.of[k], @of[k]))
}

pub inline fn Lanes.minus_product(self, a: Lanes, b: Lanes) -> Lanes {
  each_lane(k => (-a.of[k]).mul_add(b.of[k], @of[k]))
}

pub inline fn Lanes.abs(self) -> Lanes { each_lane(k => @of[k].abs()) }

pub inline fn Lanes.rounded(self) -> Lanes { each_lane(k => @of[k].round_half_even()) }

// A float of this size has no fraction, so adding it and taking it away rounds a smaller number.
pub const rounder = (1.5).ldexp(52)

// Rounds to a multiple of `unit`, which is a power of two. It's the nearest multiple if the number
// is under 2^51 units.
pub inline fn Lanes.rounded_to(self, unit: F64) -> Lanes {
  large = all_lanes(rounder * unit)
  self + large - large
}

// Chooses `then` where a < b. Like all that follow, it takes a comparison with a NaN as false.
pub inline fn if_less(a: Lanes, b: Lanes, then: Lanes, otherwise: Lanes) -> Lanes {
  each_lane(k => if a.of[k] < b.of[k] { then.of[k] } else { otherwise.of[k] })
}

// These two ignore a NaN in `other`.
pub inline fn Lanes.or_lower(self, other: Lanes) -> Lanes { if_less(other, self, other, self) }

pub inline fn Lanes.or_higher(self, other: Lanes) -> Lanes { if_less(self, other, other, self) }

// Is 0 in the lanes that `mask` has no bit for.
pub inline fn Lanes.only_in(self, mask: u64) -> Lanes {
  each_lane(k => if (mask >> k) & 1 == 1 { @of[k] } else { 0.0 })
}

pub spec fn has_lane(mask: u64, lane: Lane) -> Bool { (mask >> lane) & 1 == 1 }

// Has bit k set if a < b in lane k.
pub inline fn where_less(a: Lanes, b: Lanes) -> u64 {
  claim every k in 0..lane_count { has_lane(result, k) == (a.of[k] < b.of[k]) }

  var mask: u64 = 0
  for k in 0..lane_count {
    mask |= if a.of[k] < b.of[k] { u64(1) << k } else { 0 }
  }

  mask
}

pub inline fn Lanes.highest(self) -> F64 {
  var highest = @of[0]
  for k in 1..lane_count {
    highest = if highest < @of[k] { @of[k] } else { highest }
  }

  highest
}

// Only the first `size` coordinates count.
pub inline fn dot<n>(a: [Lanes; n], b: [Lanes; n], size: Int) -> Lanes {
  var sum = a[0] * b[0]
  for column in 1..size { sum = sum.plus_product(a[column], b[column]) }
  sum
}

pub inline fn sum_of_magnitudes<n>(row: [Lanes; n]) -> Lanes {
  var sum = row[0].abs()
  for column in 1..n { sum += row[column].abs() }
  sum
}

// For each mask of lanes, those lanes in order.
const lanes_in = List.filled_by(256, mask => listed_lanes(mask))

fn listed_lanes(mask: Int) -> [u8; lane_count] {
  var lanes = [u8(0); lane_count], count = 0
  for lane in 0..lane_count {
    if (mask >> lane) & 1 == 0 { continue }
    lanes[count] = u8(lane)
    count += 1
  }

  lanes
}

// Returns the `group`th eight numbers.
pub inline fn group_of(numbers: [F64], group: Int) -> Lanes {
  part = numbers[group * lane_count..group * lane_count + lane_count]
  each_lane(k => part[k])
}

pub inline fn Lanes.store_at(self, edit numbers: [F64], at: Int) {
  edit part = numbers[at..at + lane_count]
  for k in 0..lane_count { part[k] = @of[k] }
}

// A way to bring some lanes together.
pub type Packing { pub readonly taken: u8, sources: [Int; lane_count] }

// Takes the lanes that `chosen` has bits for, up to `room` of them.
pub inline fn Packing.new(chosen: u8, room: Size) -> Packing {
  listed = lanes_in[Int(chosen)]
  var sources = [0; lane_count]
  for k in 0..lane_count { sources[k] = Int(listed[k]) }
  taken = if chosen.count_ones() <= room { chosen } else { chosen & ((u8(1) << listed[room]) - 1) }
  Packing { taken, sources }
}

// Writes eight numbers, which begin with the lanes that were taken.
pub inline fn Packing.pack(self, from: Lanes, edit to: [F64], at: Int) {
  row = copy from.of
  each_lane(k => row[@sources[k] & 7]).store_at(edit to, at)
}
