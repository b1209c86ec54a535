// Grades many candidates, a part at a time, and puts those that pass in order.
import big { Integer }
import parallel
import ./bar { Bar }
import ./batch { Strip }
import ./generator { Generator, Unfit }
import ./grading { Criteria, Rejected }
import ./lattice { max_dimension }
import ./cascade { Plan, least_batch }
import ./floats { in_grains, one_in_grains, value_at }
import ./merit { Fraction }
import ./roots { Root }
import ./sieve { Screened, Sieve }
import ./standings { Listing, Standings, has_each_once, is_ranked }

pub type Limit = Int where it >= 1

// What to list. Everything else is only counted, and takes no memory.
pub data Keep { top: Limit? = none, rejections: Bool = false }

pub data Counts {
  accepted: Int = 0,
  unfit: Int = 0,
  rejected_in: [Int; max_dimension + 1] = [0; max_dimension + 1],  // One for each dimension.
}

pub fn Counts.rejected(self) -> Int { @unfit + @rejected_in.sum() }

pub spec fn Counts.total(self) -> Int { @accepted + @unfit + @rejected_in.sum() }

pub fn Counts.candidates(self) -> Int {
  claim result == @total()

  @accepted + @rejected()
}

fn Counts.add(edit self, other: Counts) {
  claim @accepted == old @accepted + other.accepted and @unfit == old @unfit + other.unfit
  claim @rejected_in.sum() == (old @rejected_in).sum() + other.rejected_in.sum()

  @accepted += other.accepted
  @unfit += other.unfit
  for dimension, count in other.rejected_in { @rejected_in[dimension] += count }
}

pub type Rejection = unfit(Unfit) | below_threshold(Rejected)

// The rejections are in the order that they were supplied.
pub data Ranking { counts: Counts, best: Listing, rejections: List<Rejection> }

// What has become of some of the candidates.
pub type Tally {
  pub readonly counts: Counts = Counts {},
  standings: Standings,
  rejections: List<Rejection> = [],
  pub readonly floor: F64 = 0.0,  // A squared merit below this can no longer make the top.
}

pub type Contest {
  pub readonly criteria: Criteria,
  keep: Keep,
  pub readonly generator: Generator?,  // If there's none, every candidate is fit.
  pub readonly plan: Plan?,            // This is none if every candidate has to be graded exactly.
}

pub fn Contest.new(
  take criteria: Criteria,
  keep: Keep,
  take generator: Generator? = none,
) -> Contest {
  require (generator?.graded_modulus() else criteria.modulus) == criteria.modulus

  // Multipliers are as long as the generator's own modulus, which can be above the graded one.
  supplied = generator?.modulus() else criteria.modulus
  extra_bits = supplied.magnitude.bit_length() - criteria.modulus.magnitude.bit_length()

  // The sieve doesn't find the vector that a rejection is listed with.
  plan = if keep.rejections {
    none
  } else {
    Plan.of(criteria.modulus, criteria.last_dimension, extra_bits)
  }

  Contest { criteria, keep, generator, plan }
}

pub fn Contest.new_tally(self) -> Tally {
  claim result.counts.total() == 0

  Tally { standings: Standings(@plan?.limb_count else 1) }
}

// Adds the tally of the candidates that came next.
pub fn Contest.join(self, edit tally: Tally, take later: Tally) {
  claim tally.counts.total() == (old tally).counts.total() + (old later).counts.total()

  tally.counts.add(later.counts)
  tally.standings.append(take later.standings)
  tally.rejections.append(take later.rejections)
  tally.floor = max(tally.floor, later.floor)
  @prune(edit tally)
}

// Drops candidates that can't make the top. Waiting for twice as many as are wanted keeps the time
// for sorting in proportion to the input.
fn Contest.prune(self, edit tally: Tally) {
  claim tally.counts == old tally.counts
  claim identical(tally, old tally) or @keep.top == tally.standings.size()

  if @keep.top is some(top) and tally.standings.size() / 2 >= top {
    tally.floor = max(tally.floor, tally.standings.trim(top, @criteria))
  }
}

// The program stops if too few were kept to fill the list.
pub fn Contest.finish(self, take tally: Tally) -> Ranking {
  claim result.counts == old tally.counts
  claim result.best.size() == min(result.counts.accepted, @keep.top else result.counts.accepted)
  claim result.best.order.size == result.best.entrants.size() and has_each_once(result.best.order)
  claim identical(result.best.entrants, old tally.standings.entrants)
  claim if (old tally).standings.is_accurate(@criteria) {
    is_ranked(result.best.order, result.best.size(), result.best.entrants, @criteria)
  }

  Tally { counts, standings, rejections, .. } = take tally
  count = min(counts.accepted, @keep.top else counts.accepted)
  if standings.size() < count { panic("a candidate that's needed was dropped") }
  Ranking { counts, best: standings.into_listing(count, @criteria), rejections }
}

// Grades the multipliers on all cores, in parts of `part_size`.
pub fn Contest.enter_all(self, edit tally: Tally, multipliers: [Integer], part_size: Limit) {
  claim tally.counts.total() == (old tally).counts.total() + multipliers.size

  floor = tally.floor
  parts = parallel.filled_by(multipliers.size.ceil_div(part_size), at => {
    @run_heat(multipliers[at * part_size..].first_items(part_size), floor)
  })

  for at, part in take parts {
    invariant tally.counts.total()
      == (old tally).counts.total() + min(at * part_size, multipliers.size)

    @join(edit tally, part)
  }
}

fn Contest.run_heat(self, multipliers: [Integer], floor: F64) -> Tally {
  claim result.counts.total() == multipliers.size

  var heat = @start_heat(floor)
  heat.prepare_for(multipliers.size)
  for multiplier in multipliers { heat.enter(multiplier) }
  heat.finish()
}

// A part of a contest that one core runs by itself.
pub type Heat { contest: read Contest, floor: F64, pub readonly sieve: Sieve? = none, tally: Tally }

// How many candidates have been entered.
pub spec fn Heat.count(self) -> Int { @tally.counts.total() + (@sieve?.entered else 0) }

// `floor` can be that of any tally in the same contest.
pub fn Contest.start_heat(self, floor: F64) -> Heat {
  claim result.count() == 0

  Heat { contest: self, floor, tally: @new_tally() }
}

// Sets up a sieve, if there can be one, and this many candidates are worth it.
pub fn Heat.prepare_for(edit self, count: Size) {
  claim @count() == (old self).count()
  claim if old @sieve is none and @sieve is some(sieve) {
    sieve.is_set_to(@contest.criteria.modulus, @contest.turns_away_below(@floor))
  }

  if @sieve is none and count >= least_batch and @contest.plan is some(plan) {
    @sieve = @contest.new_sieve(plan, @floor)
  }
}

// What a sieve holds candidates to.
type Hurdle =
  | threshold  // One that's below this is rejected.
  | floor      // One that's below this is accepted, but can't make the top, so it's only counted.

// With a threshold, every verdict is needed for the counts. With none, the verdicts are known, so a
// candidate can be dropped in whichever dimension first shows that it won't be listed.
fn Contest.hurdle(self) -> Hurdle {
  if @criteria.threshold.is_zero() { :floor } else { :threshold }
}

// The squared merit below which a sieve turns candidates away.
spec fn Contest.turns_away_below(self, floor: F64) -> Root {
  threshold = @criteria.threshold.square()
  if threshold.above == 0 { value_at(floor.bits()) } else { threshold }
}

fn Contest.new_sieve(self, plan: Plan, floor: F64) -> Sieve {
  claim result.entered == 0 and result.is_set_to(@criteria.modulus, @turns_away_below(floor))

  bar = match @hurdle() {
    :threshold => @criteria.threshold
    :floor => Bar.of_square(Fraction { numerator: in_grains(floor), denominator: one_in_grains() })
  }

  Sieve(plan, @criteria.scale, bar)
}

pub fn Heat.enter(edit self, multiplier: Integer) {
  claim @count() == (old self).count() + 1
  claim @contest.generator is none or Generator.is_fit(multiplier: multiplier) returned _

  // An unfit one is counted as such, and can't take a place or raise the floor.
  claim if Generator.is_fit returned false {
    @tally.counts.unfit == (old @tally).counts.unfit + 1
      and identical(@sieve, old @sieve)
      and identical(@tally.standings, (old @tally).standings)
      and identical(@tally.floor, (old @tally).floor)
  } else {
    @tally.counts.unfit == (old @tally).counts.unfit
  }

  if @contest.generator is some(generator) and not generator.is_fit(multiplier) {
    @tally.counts.unfit += 1
    if @contest.keep.rejections {
      @tally.rejections.push(:unfit(generator.explain(multiplier)))
    }

    return
  }

  if edit @sieve is some(sieve) { sieve.enter(multiplier.magnitude) } else { @grade(multiplier) }
}

// As `Sieve.enter_batch`, so there has to be a sieve.
pub fn Heat.enter_batch(edit self, edit multipliers: List<Strip<2>>, chosen: u64) {
  claim @count() == (old self).count() + chosen.count_ones()

  edit sieve = @sieve else panic("no sieve")
  fit = if @contest.generator is some(generator) {
    generator.fit_lanes(multipliers[..sieve.plan().digits.size], chosen)
  } else {
    chosen
  }

  @tally.counts.unfit += chosen.count_ones() - fit.count_ones()
  sieve.enter_batch(edit multipliers, fit)
}

pub fn Heat.finish(take self) -> Tally {
  claim result.counts.total() == (old self).count()

  if edit @sieve is some(sieve) { @record_screened(sieve.finish()) }
  take @tally
}

fn Heat.record_screened(edit self, screened: Screened) {
  claim @tally.counts.total() == (old @tally).counts.total() + screened.count()

  // One that's turned away counts as rejected if there's a threshold, and as accepted if not.
  claim if @contest.criteria.threshold.square().above == 0 {
    @tally.counts.accepted >= old @tally.counts.accepted + screened.below_bar_in.sum()
  } else {
    @tally.counts.rejected_in.sum()
      >= (old @tally).counts.rejected_in.sum() + screened.below_bar_in.sum()
  }

  @tally.counts.add(match @contest.hurdle() {
    :threshold => Counts { rejected_in: screened.below_bar_in }
    :floor => Counts { accepted: screened.below_bar_in.sum() }
  })

  @tally.counts.accepted += screened.merits.size
  @tally.standings.add_screened(screened.multipliers, screened.merits)
  @contest.prune(edit @tally)
  spec settled = @tally.counts
  for at, multiplier in screened.unsettled {
    invariant @tally.counts.total() == settled.total() + at
    invariant @tally.counts.rejected_in.sum() >= settled.rejected_in.sum()

    @grade(multiplier)
  }
}

fn Heat.grade(edit self, multiplier: Integer) {
  claim @tally.counts.total() == (old @tally).counts.total() + 1
  claim @tally.counts.unfit == (old @tally).counts.unfit
  claim @tally.counts.accepted >= (old @tally).counts.accepted
  claim @tally.counts.rejected_in.sum() >= (old @tally).counts.rejected_in.sum()

  match @contest.criteria.grade(multiplier) {
    :accepted(accepted) => {
      @tally.counts.accepted += 1
      @tally.standings.add_graded(accepted)
      @contest.prune(edit @tally)
    }
    :rejected(rejected) => {
      @tally.counts.rejected_in[rejected.vector.dimension()] += 1
      if @contest.keep.rejections { @tally.rejections.push(:below_threshold(rejected)) }
    }
  }
}
