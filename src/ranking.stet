// Grades many candidates, a part at a time, and puts those that pass in order.
import big { Integer }
import parallel
import ./grading { Criteria, Rejected }
import ./lattice { max_dimension }
import ./cascade { Plan, least_batch }
import ./floats { in_grains, one_in_grains, value_at }
import ./merit { Fraction }
import ./roots { ratio }
import ./sieve { Screened, Sieve }
import ./standings { Listing, Standings }

pub type Limit = Int where it >= 1

// What to list. Everything else is only counted, and takes no memory.
pub data Keep { top: Limit? = none, rejections: Bool = false }

pub data Counts {
  accepted: Int = 0,
  rejected_in: [Int; max_dimension + 1] = [0; max_dimension + 1],  // One for each dimension.
}

pub fn Counts.rejected(self) -> Int { @rejected_in.sum() }

pub fn Counts.candidates(self) -> Int { @accepted + @rejected() }

fn Counts.add(edit self, other: Counts) {
  @accepted += other.accepted
  for dimension, count in other.rejected_in { @rejected_in[dimension] += count }
}

// The rejections are in the order that they were supplied.
pub data Ranking { counts: Counts, best: Listing, rejections: List<Rejected> }

// What has become of some of the candidates.
pub type Tally {
  counts: Counts = Counts {},
  standings: Standings,
  rejections: List<Rejected> = [],
  pub readonly floor: F64 = 0.0,  // A squared merit below this can no longer make the top.
}

pub type Contest {
  pub readonly criteria: Criteria,
  keep: Keep,
  pub readonly plan: Plan?,  // This is none if every candidate has to be graded exactly.
}

pub fn Contest.new(take criteria: Criteria, keep: Keep) -> Contest {
  // The sieve doesn't find the vector that a rejection is listed with.
  plan = if keep.rejections { none } else { Plan.of(criteria.modulus, criteria.last_dimension) }
  Contest { criteria, keep, plan }
}

pub fn Contest.new_tally(self) -> Tally { Tally { standings: Standings(@plan?.limb_count else 1) } }

// Adds the tally of the candidates that came next.
pub fn Contest.join(self, edit tally: Tally, take later: Tally) {
  tally.counts.add(later.counts)
  tally.standings.append(take later.standings)
  tally.rejections.append(take later.rejections)
  tally.floor = max(tally.floor, later.floor)
  @prune(edit tally)
}

// Drops candidates that can't make the top. Waiting for twice as many as are wanted keeps the time
// for sorting in proportion to the input.
fn Contest.prune(self, edit tally: Tally) {
  if @keep.top is some(top) and tally.standings.size() / 2 >= top {
    tally.floor = max(tally.floor, tally.standings.trim(top, @criteria))
  }
}

pub fn Contest.finish(self, take tally: Tally) -> Ranking {
  Tally { counts, standings, rejections, .. } = take tally
  count = min(standings.size(), @keep.top else standings.size())
  Ranking { counts, best: standings.into_listing(count, @criteria), rejections }
}

// Grades the multipliers on all cores, in parts of `part_size`.
pub fn Contest.enter_all(self, edit tally: Tally, multipliers: [Integer], part_size: Limit) {
  floor = tally.floor
  parts = parallel.map(multipliers.chunks(part_size).list(), part => {
    var heat = @start_heat(floor)
    heat.prepare_for(part.size)
    for multiplier in part { heat.enter(multiplier) }
    heat.finish()
  })

  for part in take parts { @join(edit tally, part) }
}

// A part of a contest that one core runs by itself.
pub type Heat { contest: read Contest, floor: F64, pub sieve: Sieve? = none, tally: Tally }

// `floor` can be that of any tally in the same contest.
pub fn Contest.start_heat(self, floor: F64) -> Heat {
  Heat { contest: self, floor, tally: @new_tally() }
}

// Sets up a sieve, if there can be one, and this many candidates are worth it.
pub fn Heat.prepare_for(edit self, count: Size) {
  if @sieve is none and count >= least_batch and @contest.plan is some(plan) {
    @sieve = Sieve(plan, @contest.criteria.scale, @contest.least_squared_merit(@floor))
  }
}

// Returns the squared merit below which a sieve turns candidates away.
fn Contest.least_squared_merit(self, floor: F64) -> Fraction {
  spec above = @criteria.threshold.numerator.value()
  spec below = @criteria.threshold.denominator.value()
  claim result.value()
    == if above == 0 { value_at(floor.bits()) } else { ratio(above * above, below * below) }

  if @accepts_all() {
    return Fraction { numerator: in_grains(floor), denominator: one_in_grains() }
  }

  Fraction { numerator, denominator } = @criteria.threshold
  Fraction { numerator: numerator.mul(numerator), denominator: denominator.mul(denominator) }
}

// Then the sieve can be set to turn away candidates that can't make the top, in whichever dimension
// shows it first. They still count as accepted.
fn Contest.accepts_all(self) -> Bool { @criteria.threshold.numerator.is_zero() }

pub fn Heat.enter(edit self, multiplier: Integer) {
  if edit @sieve is some(sieve) { sieve.enter(multiplier.magnitude) } else { @grade(multiplier) }
}

pub fn Heat.finish(take self) -> Tally {
  if edit @sieve is some(sieve) { @record_screened(sieve.finish()) }
  take @tally
}

fn Heat.record_screened(edit self, screened: Screened) {
  turned_away = Counts { rejected_in: screened.rejected_in }
  @tally.counts.add(
    if @contest.accepts_all() { Counts { accepted: turned_away.rejected() } } else { turned_away }
  )
  @tally.counts.accepted += screened.merits.size
  @tally.standings.add_screened(screened.multipliers, screened.merits)
  @contest.prune(edit @tally)
  for multiplier in screened.doubtful { @grade(multiplier) }
}

fn Heat.grade(edit self, multiplier: Integer) {
  match @contest.criteria.grade(multiplier) {
    :accepted(accepted) => {
      @tally.counts.accepted += 1
      @tally.standings.add_graded(accepted)
      @contest.prune(edit @tally)
    }
    :rejected(rejected) => {
      @tally.counts.rejected_in[rejected.vector.dimension()] += 1
      if @contest.keep.rejections { @tally.rejections.push(rejected) }
    }
  }
}
