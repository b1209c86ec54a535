// Takes batches of candidates up through the dimensions.
//
// Each dimension has a batch. When one is full, it's reduced and judged, and the candidates that
// pass move up to the next, in order. So the lanes stay busy however many drop out along the way.
import big { Integer }
import ./batch { Batch, Change }
import ./batch_reduction { Reducer }
import ./digits { digit_bits, digits_of }
import ./lattice { Dimension }
import ./merit { hermite_power }

// Beyond this, too many bases come out of the batches skewed, and are handed back.
pub const max_modulus_bits = 256

// Setting up a cascade takes about as long as grading this many candidates exactly.
pub const least_batch = 12

// What a cascade needs to know about the modulus, and the dimensions to test.
pub type Plan {
  pub readonly digits: List<F64>,
  pub readonly limb_count: Size,  // How many 64-bit limbs hold any multiplier that fits.
  pub readonly width: Size,       // A multiplier fits if it has at most this many bits.
  pub readonly last_dimension: Dimension,
  pub readonly rounded: F64,
}

// Returns none if the modulus is too large for a cascade. Multipliers will fit if they're up to
// `extra_bits` longer than a remainder.
pub fn Plan.of(modulus: Integer, last_dimension: Dimension, extra_bits: Size = 0) -> Plan? {
  bits = modulus.sub_int(1).magnitude.bit_length() + extra_bits
  if bits > max_modulus_bits { return none }

  (size, limb_count) = (bits / digit_bits + 1, bits.ceil_div(64))
  Plan {
    digits: digits_of(modulus.magnitude, size),
    limb_count,
    width: min(size * digit_bits - 1, 64 * limb_count),
    last_dimension,
    rounded: try modulus.to_float(),
  }
}

// Returns the squared length whose merit is 1.
pub fn Plan.best_squared_length(self, dimension: Dimension) -> F64 {
  (above, below) = hermite_power(dimension)
  (F64(above) / F64(below) * @rounded * @rounded).pow(1.0 / F64(dimension))
}

pub trait Judge {
  // Returns a bit for each candidate that goes on. `reduced` has the batch's rows, rounded.
  judge<n>(edit self, edit batch: Batch<n>, reduced: [Change<n>]) -> u64
}

type Stage<n> {
  batch: Batch<n>,
  reducer: Reducer<n>,
  passed: u64 = 0,  // A bit for each candidate that has yet to move up.
}

fn Stage.new<n>(plan: Plan) -> Stage<n> {
  Stage<n> { batch: Batch.new<n>(plan.digits.size), reducer: Reducer.new<n>(plan.digits) }
}

pub type Cascade {
  last_dimension: Dimension,
  stages: (Stage<2>, Stage<3>, Stage<4>, Stage<5>, Stage<6>, Stage<7>, Stage<8>),
}

pub fn Cascade.new(plan: Plan) -> Cascade {
  stages = (
    Stage.new<2>(plan),
    Stage.new<3>(plan),
    Stage.new<4>(plan),
    Stage.new<5>(plan),
    Stage.new<6>(plan),
    Stage.new<7>(plan),
    Stage.new<8>(plan),
  )

  Cascade { last_dimension: plan.last_dimension, stages }
}

// Candidates are added to this. It has to be emptied by `run(2, ...)` when it's full.
pub inline fn Cascade.first_batch(self) -> edit Batch<2> { @stages.0.batch }

pub fn Cascade.finish(edit self, edit judge: any Judge) {
  for dimension in 2..=@last_dimension { @run(dimension, edit judge) }
}

// Empties a dimension's batch.
pub fn Cascade.run(edit self, dimension: Dimension, edit judge: any Judge) {
  edit stages = @stages
  is_last = dimension == @last_dimension
  match dimension {
    2 => stages.0.run(edit judge, is_last)
    3 => stages.1.run(edit judge, is_last)
    4 => stages.2.run(edit judge, is_last)
    5 => stages.3.run(edit judge, is_last)
    6 => stages.4.run(edit judge, is_last)
    7 => stages.5.run(edit judge, is_last)
    else => stages.6.run(edit judge, is_last)
  }

  while @move_up(dimension) { @run(dimension + 1, edit judge) }
}

fn Stage.run(edit self, edit judge: any Judge, is_last: Bool) {
  if @batch.count == 0 { return }

  @reducer.reduce(edit @batch)
  passed = judge.judge(edit @batch, @reducer.changes[..@batch.group_count()])
  @passed = if is_last { 0 } else { passed }
  if @passed == 0 { @batch.clear() }
}

fn Cascade.move_up(edit self, dimension: Dimension) -> Bool {
  edit stages = @stages
  match dimension {
    2 => stages.0.move_up(edit stages.1)
    3 => stages.1.move_up(edit stages.2)
    4 => stages.2.move_up(edit stages.3)
    5 => stages.3.move_up(edit stages.4)
    6 => stages.4.move_up(edit stages.5)
    7 => stages.5.move_up(edit stages.6)
    else => false
  }
}

// Returns true if it had to stop because the next stage is full.
simd fn Stage.move_up(edit self, edit next: Stage<n + 1>) -> Bool {
  if @passed == 0 { return false }

  @batch.move_up(edit @passed, edit next.batch)
  if @passed == 0 { @batch.clear() }
  next.batch.is_full()
}
