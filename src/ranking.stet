// Grades many candidates on all cores, and puts those that pass in order.
import big { Integer }
import parallel
import ./grading { Accepted, Criteria, Rejected, Verdict }
import ./lattice { max_dimension }

pub type Limit = Int where it >= 1

// What to keep the evidence for. Everything else is only counted, and takes no memory.
pub data Keep { top: Limit? = none, rejections: Bool = false }

pub data Ranking {
  best: List<Accepted> = [],        // Best first.
  rejections: List<Rejected> = [],  // In the order that they were supplied.
  accepted_count: Int = 0,
  rejected_in: [Int; max_dimension + 1] = [0; max_dimension + 1],  // A count for each dimension.
}

pub fn Ranking.rejected_count(self) -> Int { @rejected_in.sum() }

pub fn Ranking.candidate_count(self) -> Int { @accepted_count + @rejected_count() }

fn Ranking.record(edit self, take verdict: Verdict, keep: Keep) {
  match take verdict {
    :accepted(accepted) => {
      @accepted_count += 1
      @best.push(accepted)
    }
    :rejected(rejected) => {
      @rejected_in[rejected.vector.dimension()] += 1
      if keep.rejections { @rejections.push(rejected) }
    }
  }
}

fn Ranking.append(edit self, take later: Ranking) {
  @accepted_count += later.accepted_count
  for dimension, count in later.rejected_in { @rejected_in[dimension] += count }
  @best.append(take later.best)
  @rejections.append(take later.rejections)
}

// Drops candidates that can't make the top. Waiting for twice as many as are wanted keeps the time
// for sorting in proportion to the input.
fn Ranking.prune(edit self, keep: Keep, modulus: Integer) {
  if keep.top is some(top) and @best.size / 2 >= top { @sort_and_trim(keep, modulus) }
}

fn Ranking.sort_and_trim(edit self, keep: Keep, modulus: Integer) {
  @best.sort_with((a, b) => outranks(a, b, modulus))
  if keep.top is some(top) and top < @best.size { @best.truncate(top) }
}

// A tie goes to the smaller multiplier, so that the order of the input doesn't matter.
fn outranks(a: Accepted, b: Accepted, modulus: Integer) -> Bool {
  order = a.worst.compare(b.worst, modulus)
  if order == 0 { a.multiplier.compare(b.multiplier) < 0 } else { order > 0 }
}

// Candidates are graded a batch at a time. The cores share out a batch's parts, and each drops the
// evidence that isn't wanted while it's still in that core's cache.
const default_batch_size = 1 << 16
const parts_per_batch = 128

pub type Contest {
  criteria: Criteria,
  keep: Keep,
  batch_size: Limit,
  waiting: List<Integer> = [],
  so_far: Ranking = Ranking {},  // Its `best` isn't in order yet.
}

pub fn Contest.new(
  take criteria: Criteria,
  keep: Keep,
  batch_size: Limit = default_batch_size,
) -> Contest {
  Contest { criteria, keep, batch_size }
}

pub fn Contest.enter(edit self, take multiplier: Integer) {
  @waiting.push(multiplier)
  if @waiting.size >= @batch_size { @grade_waiting() }
}

pub fn Contest.finish(take self) -> Ranking {
  @grade_waiting()
  @so_far.sort_and_trim(@keep, @criteria.modulus)
  take @so_far
}

fn Contest.grade_waiting(edit self) {
  if @waiting.is_empty() { return }

  part_size = @waiting.size.ceil_div(parts_per_batch)
  parts = parallel.map(@waiting.chunks(part_size).list(), part => @grade_part(part))
  for part in take parts { @so_far.append(part) }
  @so_far.prune(@keep, @criteria.modulus)
  @waiting.clear()
}

fn Contest.grade_part(self, multipliers: [Integer]) -> Ranking {
  var ranking = Ranking {}
  for multiplier in multipliers {
    ranking.record(@criteria.grade(multiplier), @keep)
    ranking.prune(@keep, @criteria.modulus)
  }

  ranking
}
