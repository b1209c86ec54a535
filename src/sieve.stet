// Screens candidates in batches, with floats, and hands back the few that it can't be sure of.
//
// Each dimension has a batch. When one is full, it's reduced and searched, and the candidates that
// pass move up to the next. So the lanes stay busy however many are rejected along the way.
import big { Integer, Nat }
import masks
import ./batch { Batch, Strip }
import ./batch_reduction { Reducer }
import ./batch_search { Search, tolerance }
import ./digits { digit_bits, digit_at, digits_of, integer_of }
import ./lanes { Lanes, all_lanes, lane_count, where_less, zeros }
import ./lattice { Dimension, max_dimension }
import ./merit { hermite_power }

// Beyond this, too many bases come out of the batches skewed, and are handed back.
const max_modulus_bits = 256

// What a sieve needs to know about the modulus, and the dimensions to test.
pub type Plan {
  pub readonly digits: List<F64>,
  pub readonly limb_count: Size,  // How many 64-bit limbs hold any multiplier that fits.
  pub readonly width: Size,       // A multiplier fits if it has at most this many bits.
  pub readonly last_dimension: Dimension,
  rounded: F64,
}

// Returns none if the modulus is too large for a sieve.
pub fn Plan.of(modulus: Integer, last_dimension: Dimension) -> Plan? {
  bits = modulus.sub_int(1).magnitude.bit_length()
  if bits > max_modulus_bits { return none }

  (size, limb_count) = (bits / digit_bits + 1, bits.ceil_div(64))
  Plan {
    digits: digits_of(modulus.magnitude, size),
    limb_count,
    width: min(size * digit_bits - 1, 64 * limb_count),
    last_dimension,
    rounded: try modulus.to_float(),
  }
}

// What became of the candidates.
pub data Screened {
  rejected_in: [Int; max_dimension + 1] = [0; max_dimension + 1],  // A count for each dimension.
  merits: List<F64> = [],  // Each that passed has its worst merit, squared, to `tolerance`,
  multipliers: List<u64> = [],  // and `limb_count` limbs here.
  doubtful: List<Integer> = [],  // These have to be graded exactly.
}

// A batch's notes have each candidate's worst merit so far, squared.
type Stage<n> {
  batch: Batch<n>,
  reducer: Reducer<n>,
  best: F64,        // The squared length whose merit is 1.
  vacant: u64 = 0,  // A bit for each lane that was skipped.
  passed: u64 = 0,  // A bit for each that has yet to move up.
}

fn Stage.new<n>(plan: Plan) -> Stage<n> {
  (above, below) = hermite_power(n)
  best = (F64(above) / F64(below) * plan.rounded * plan.rounded).pow(1.0 / F64(n))
  Stage<n> { batch: Batch.new<n>(plan.digits.size), reducer: Reducer.new<n>(plan.digits), best }
}

pub type Sieve {
  pub readonly plan: Plan,
  squared_threshold: F64,
  stages: (Stage<2>, Stage<3>, Stage<4>, Stage<5>, Stage<6>, Stage<7>, Stage<8>),
  screened: Screened = Screened {},
}

// The threshold only has to be right to within a few roundings.
pub fn Sieve.new(plan: Plan, threshold: F64) -> Sieve {
  stages = (
    Stage.new<2>(plan),
    Stage.new<3>(plan),
    Stage.new<4>(plan),
    Stage.new<5>(plan),
    Stage.new<6>(plan),
    Stage.new<7>(plan),
    Stage.new<8>(plan),
  )

  Sieve { plan, squared_threshold: threshold * threshold, stages }
}

pub fn Sieve.enter(edit self, multiplier: Nat) {
  if multiplier.bit_length() > @plan.width {
    @screened.doubtful.push(Integer.from_sign_and_magnitude(false, multiplier))
    return
  }

  @stages.0.batch.add(place => digit_at(multiplier.limbs, place))
  if @stages.0.batch.is_full() { @run(2) }
}

// Screens those of a batch's worth of multipliers that `chosen` has bits for. They have to fit.
pub fn Sieve.enter_batch(edit self, edit multipliers: List<Strip>, chosen: u64) {
  if chosen == 0 { return }
  if @stages.0.batch.count > 0 { @run(2) }

  @stages.0.batch.fill(edit multipliers, chosen.bit_width())
  @stages.0.vacant = ~chosen
  @run(2)
}

// Screens the candidates that are still waiting, and says what became of all since the last call.
pub fn Sieve.finish(edit self) -> Screened {
  for dimension in 2..=@plan.last_dimension { @run(dimension) }
  replace(edit @screened, Screened {})
}

// Empties a dimension's batch.
fn Sieve.run(edit self, dimension: Dimension) {
  edit stages = @stages
  match dimension {
    2 => stages.0.screen(@plan, @squared_threshold, edit @screened)
    3 => stages.1.screen(@plan, @squared_threshold, edit @screened)
    4 => stages.2.screen(@plan, @squared_threshold, edit @screened)
    5 => stages.3.screen(@plan, @squared_threshold, edit @screened)
    6 => stages.4.screen(@plan, @squared_threshold, edit @screened)
    7 => stages.5.screen(@plan, @squared_threshold, edit @screened)
    else => stages.6.screen(@plan, @squared_threshold, edit @screened)
  }

  while @move_up(dimension) { @run(dimension + 1) }
}

fn Sieve.move_up(edit self, dimension: Dimension) -> Bool {
  edit stages = @stages
  match dimension {
    2 => stages.0.move_up(edit stages.1)
    3 => stages.1.move_up(edit stages.2)
    4 => stages.2.move_up(edit stages.3)
    5 => stages.3.move_up(edit stages.4)
    6 => stages.4.move_up(edit stages.5)
    7 => stages.5.move_up(edit stages.6)
    else => false
  }
}

// Returns true if it had to stop because the next stage is full.
simd fn Stage.move_up(edit self, edit next: Stage<n + 1>) -> Bool {
  if @passed == 0 { return false }

  @batch.move_up(edit @passed, edit next.batch)
  if @passed == 0 { @batch.clear() }
  next.batch.is_full()
}

simd fn Stage.screen(edit self, plan: Plan, squared_threshold: F64, edit screened: Screened) {
  if @batch.count == 0 { return }

  @reducer.reduce(edit @batch)

  // Between these two, a length could be on either side of the threshold.
  too_short = squared_threshold * @best * (1.0 - 2.0 * tolerance)
  long_enough = squared_threshold * @best * (1.0 + 2.0 * tolerance)
  var rejected: u64 = 0, passed: u64 = 0
  for group in 0..@batch.group_count() {
    edit worst = @batch.notes[group]
    if n == 2 { worst = all_lanes(2.0) }
    var search = Search.new<n>(@reducer.changes[group].rounded, plan.rounded * plan.rounded)
    search.run(too_short, worst * @best)
    worst = worst.or_lower(search.least * (1.0 / @best))

    // Any nonzero vector that's too short is enough to reject, even in a lane that isn't sound.
    is_short = where_less(zeros(), search.least) & where_less(search.least, all_lanes(too_short))
    is_long = search.sound & where_less(all_lanes(long_enough), search.least)
    rejected |= is_short <<% (lane_count * group)
    passed |= is_long <<% (lane_count * group)
  }

  occupied = (u64.max_value() >> (64 - @batch.count)) & ~replace(edit @vacant, 0)
  screened.rejected_in[n] += (rejected & occupied).count_ones()
  doubtful = occupied & ~(rejected | passed)
  if doubtful != 0 { @hand_back(doubtful, edit screened) }
  @passed = passed & occupied
  if n == plan.last_dimension { @accept(plan, edit screened) }
  if @passed == 0 { @batch.clear() }
}

fn Stage.hand_back(self, chosen: u64, edit screened: Screened) {
  for at in 0..@batch.count {
    if (chosen >> at) & 1 == 0 { continue }
    multiplier =
      List.filled_by(@batch.multiplier_size(), place => @batch.multiplier_digit(at, place))
    screened.doubtful.push(integer_of(multiplier))
  }
}

fn Stage.accept(edit self, plan: Plan, edit screened: Screened) {
  while @passed != 0 {
    at = masks.first_set_bit(@passed)
    @passed = masks.clear_first_set_bit(@passed)
    screened.merits.push(@batch.notes[at / lane_count].of[at % lane_count])

    start = screened.multipliers.size
    screened.multipliers.grow_by(plan.limb_count, 0)
    for place in 0..@batch.multiplier_size() {
      digits.put_digit(
        edit screened.multipliers[start..],
        place,
        @batch.multiplier_digit(at, place),
      )
    }
  }
}
