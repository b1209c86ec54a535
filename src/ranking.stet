// Grades many candidates on all cores, and puts those that pass in order.
import big { Integer }
import parallel
import ./grading { Accepted, Criteria, Rejected, Verdict }
import ./lattice { max_dimension }

pub type Limit = Int where it >= 1

// What to keep the evidence for. Everything else is only counted, and takes no memory.
pub data Keep { top: Limit? = none, rejections: Bool = false }

pub data Ranking {
  best: List<Accepted> = [],        // Best first.
  rejections: List<Rejected> = [],  // In the order that they were supplied.
  accepted_count: Int = 0,
  rejected_in: [Int; max_dimension + 1] = [0; max_dimension + 1],  // A count for each dimension.
}

pub fn Ranking.rejected_count(self) -> Int { @rejected_in.sum() }

pub fn Ranking.candidate_count(self) -> Int { @accepted_count + @rejected_count() }

// This is enough to keep the cores busy, and few enough that its verdicts stay in the cache.
const default_batch_size = 4096

pub type Contest {
  criteria: Criteria,
  keep: Keep,
  batch_size: Limit,
  waiting: List<Integer> = [],
  so_far: Ranking = Ranking {},  // Its `best` isn't in order yet.
}

pub fn Contest.new(
  take criteria: Criteria,
  keep: Keep,
  batch_size: Limit = default_batch_size,
) -> Contest {
  Contest { criteria, keep, batch_size }
}

pub fn Contest.enter(edit self, take multiplier: Integer) {
  @waiting.push(multiplier)
  if @waiting.size >= @batch_size { @grade_waiting() }
}

pub fn Contest.finish(take self) -> Ranking {
  @grade_waiting()
  @sort_and_trim()
  take @so_far
}

fn Contest.grade_waiting(edit self) {
  verdicts = parallel.map(@waiting, multiplier => @criteria.grade(multiplier))
  @waiting.clear()
  for verdict in take verdicts { @record(verdict) }

  // Waiting for twice as many as are wanted keeps the time for sorting in proportion to the input.
  if @keep.top is some(top) and @so_far.best.size / 2 >= top { @sort_and_trim() }
}

fn Contest.record(edit self, take verdict: Verdict) {
  match take verdict {
    :accepted(accepted) => {
      @so_far.accepted_count += 1
      @so_far.best.push(accepted)
    }
    :rejected(rejected) => {
      @so_far.rejected_in[rejected.vector.dimension()] += 1
      if @keep.rejections { @so_far.rejections.push(rejected) }
    }
  }
}

fn Contest.sort_and_trim(edit self) {
  @so_far.best.sort_with((a, b) => outranks(a, b, @criteria.modulus))
  if @keep.top is some(top) and top < @so_far.best.size { @so_far.best.truncate(top) }
}

// A tie goes to the smaller multiplier, so that the order of the input doesn't matter.
fn outranks(a: Accepted, b: Accepted, modulus: Integer) -> Bool {
  order = a.worst.compare(b.worst, modulus)
  if order == 0 { a.multiplier.compare(b.multiplier) < 0 } else { order > 0 }
}
