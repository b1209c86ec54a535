// Holds candidates to a bar, in batches and with floats, and hands back the few that it can't be
// sure of.
import big { Integer, Nat }
import masks
import ./bar { Bar }
import ./batch { Batch, Change, Strip }
import ./batch_search { Search }
import ./cascade { Cascade, Judge, Plan }
import ./cutoff { Cutoff }
import ./digits { digit_at, integer_of, put_digit }
import ./lanes { all_lanes, group_of, lane_count }
import ./lattice { max_dimension }
import ./merit { Scale }
import ./roots { Root }

// What became of the candidates.
pub data Screened {
  // How many fell below the bar in each dimension.
  below_bar_in: [Int; max_dimension + 1] = [0; max_dimension + 1],
  merits: List<F64> = [],         // Each that passed has its worst merit, squared, to `tolerance`,
  multipliers: List<u64> = [],    // and `limb_count` limbs here.
  unsettled: List<Integer> = [],  // Floats gave no verdict on these, so they need exact grading.
}

pub spec fn Screened.count(self) -> Int { @below_bar_in.sum() + @merits.size + @unsettled.size }

type Screener {
  plan: Plan,
  best_squared_lengths: List<F64>,  // From dimension 2 up,
  cutoffs: List<Cutoff>,            // as these are.
  vacant: u64 = 0,                  // A bit for each lane of the first batch that was skipped.
  screened: Screened = Screened {},
}

pub type Sieve {
  cascade: Cascade,
  screener: Screener,
  pub readonly entered: Int = 0,  // How many candidates it has been given since it last finished.
}

// Whether it judges each dimension by this modulus and bar.
pub spec fn Sieve.is_set_to(self, modulus: Integer, squared_bar: Root) -> Bool {
  every at, cutoff in @screener.cutoffs {
    cutoff.bracket.dimension == at + 2
      and cutoff.bracket.modulus == modulus
      and cutoff.squared_bar == squared_bar
  }
}

// The plan and the scale have to be for the same modulus and dimensions.
pub fn Sieve.new(plan: Plan, scale: Scale, bar: Bar) -> Sieve {
  claim result.entered == 0 and result.is_set_to(scale.modulus, bar.square())

  var best_squared_lengths = List<F64>(), cutoffs = List<Cutoff>()
  for bracket in scale.brackets {
    best = plan.best_squared_length(bracket.dimension)
    best_squared_lengths.push(best)
    cutoffs.push(Cutoff(bar, bracket, best))
  }

  Sieve { cascade: Cascade(plan), screener: Screener { plan, best_squared_lengths, cutoffs } }
}

pub fn Sieve.plan(self) -> read Plan { @screener.plan }

pub fn Sieve.enter(edit self, multiplier: Nat) {
  claim @entered == old @entered + 1

  @entered += 1
  if multiplier.bit_length() > @plan().width {
    @screener.screened.unsettled.push(Integer.from_sign_and_magnitude(false, multiplier))
    return
  }

  @cascade.first_batch().add(place => digit_at(multiplier.limbs, place))
  if @cascade.first_batch().is_full() { @cascade.run(2, edit @screener) }
}

// Screens those of a batch's worth of multipliers that `chosen` has bits for. They have to fit.
pub fn Sieve.enter_batch(edit self, edit multipliers: List<Strip<2>>, chosen: u64) {
  claim @entered == old @entered + chosen.count_ones()

  @entered += chosen.count_ones()
  if chosen == 0 { return }
  if @cascade.first_batch().count > 0 { @cascade.run(2, edit @screener) }

  @cascade.first_batch().fill(edit multipliers, chosen.bit_width())
  @screener.vacant = ~chosen
  @cascade.run(2, edit @screener)
}

// Screens the candidates that are still waiting, and says what became of all since the last call.
// The program stops if the cascade has lost any, or judged any twice.
pub fn Sieve.finish(edit self) -> Screened {
  claim result.count() == old @entered and @entered == 0

  @cascade.finish(edit @screener)
  screened = replace(edit @screener.screened, Screened {})
  judged = screened.below_bar_in.sum() + screened.merits.size + screened.unsettled.size
  if judged != @entered { panic("the sieve lost count") }

  @entered = 0
  screened
}

Screener is Judge {
  fn judge<n>(edit self, edit batch: Batch<n>, reduced: [Change<n>]) -> u64 {
    (short, long) = @measure(edit batch, reduced)
    occupied = (u64.max_value() >> (64 - batch.count)) & ~replace(edit @vacant, 0)
    @screened.below_bar_in[n] += (short & occupied).count_ones()
    for_each_bit(occupied & ~(short | long), at => {
      multiplier =
        List.filled_by(batch.multiplier_size(), place => batch.multiplier_digit(at, place))
      @screened.unsettled.push(integer_of(multiplier))
    })

    if n == @plan.last_dimension { for_each_bit(long & occupied, at => @accept(batch, at)) }
    long & occupied
  }
}

// Returns bits for the candidates that surely miss the bar, and for those that surely meet
// it. Keeps each one's worst merit so far, squared, in the batch's notes.
simd fn Screener.measure<n>(self, edit batch: Batch<n>, reduced: [Change<n>]) -> (u64, u64) {
  (best, cutoff) = (@best_squared_lengths[n - 2], copy @cutoffs[n - 2])
  var short: u64 = 0, long: u64 = 0
  for group, change in reduced {
    worst = if n == 2 { all_lanes(2.0) } else { group_of(batch.notes(), group) }
    var search = Search.new<n, 0>(change.rounded, @plan.rounded * @plan.rounded)
    longest = worst * best
    search.measure(cutoff.too_short, longest)
    worst.or_lower(search.least * (1.0 / best)).store_at(edit batch.notes(), group * lane_count)

    // Any nonzero vector that's too short is enough evidence, even in a lane that isn't sound.
    is_short = cutoff.missed_in(search.least)
    is_long = search.sound & cutoff.met_in(search.least.or_lower(longest))
    short |= is_short <<% (lane_count * group)
    long |= is_long <<% (lane_count * group)
  }

  (short, long)
}

fn Screener.accept<n>(edit self, batch: Batch<n>, at: Size) {
  @screened.merits.push(batch.notes()[at])
  start = @screened.multipliers.size
  @screened.multipliers.grow_by(@plan.limb_count, 0)
  for place in 0..batch.multiplier_size() {
    put_digit(edit @screened.multipliers[start..], place, batch.multiplier_digit(at, place))
  }
}

inline fn for_each_bit(mask: u64, visit: fn(Size)) {
  var left = mask
  while left != 0 {
    visit(masks.first_set_bit(left))
    left = masks.clear_first_set_bit(left)
  }
}
