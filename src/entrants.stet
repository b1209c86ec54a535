// The candidates that were accepted, and what it means for one to outrank another.
//
// One that the sieve accepted is kept as just its multiplier, and is graded again when it's needed.
import big { Integer, Nat }
import ./grading { Accepted, Criteria }
import ./merit { Merit }
import ./roots { Root, ratio }

// What decides a candidate's place: its exact worst merit, squared, and its multiplier.
pub spec data Standing { merit: Root, multiplier: Int }

// A tie goes to the smaller multiplier, so that the order of the input doesn't matter.
pub spec fn Standing.outranks(self, other: Standing) -> Bool {
  other.merit.is_below(@merit)
    or (other.merit.is_at_most(@merit) and @multiplier < other.multiplier)
}

pub spec fn standing_of(multiplier: Integer, worst: Merit, criteria: Criteria) -> Standing {
  claim result.merit.is_valid()

  Standing { merit: worst.square(criteria.modulus.value()), multiplier: multiplier.value() }
}

// The standing that exact grading gives to one that the sieve accepted.
spec fn screened_standing(limbs: [u64], criteria: Criteria) -> Standing {
  opaque

  claim result.merit.is_valid()

  accepted = grade_again(limbs, criteria) else return Standing { merit: ratio(0, 1), multiplier: 0 }
  standing_of(accepted.multiplier, accepted.worst, criteria)
}

fn grade_again(limbs: [u64], criteria: Criteria) -> Accepted? {
  :accepted(accepted) = criteria.grade(Nat.from_limbs(limbs).to_integer()) else return none
  accepted
}

pub type Entrant = screened([u64]) | graded(read Accepted)

pub spec fn Entrant.standing(self, criteria: Criteria) -> Standing {
  match self {
    :graded(accepted) => standing_of(accepted.multiplier, accepted.worst, criteria)
    :screened(limbs) => screened_standing(limbs, criteria)
  }
}

pub fn Entrant.evidence(self, criteria: Criteria) -> Accepted {
  claim standing_of(result.multiplier, result.worst, criteria) == @standing(criteria)

  match self {
    :graded(accepted) => accepted
    :screened(limbs) => grade_again(limbs, criteria) else {
      panic("the sieve passed a multiplier that misses the threshold")
    }
  }
}

// They're numbered from 0, with the screened ones before the graded ones.
pub type Entrants {
  pub readonly limb_count: Int where it > 0,
  pub readonly screened_count: Int = 0,
  multipliers: List<u64> = [],  // `limb_count` limbs for each screened candidate.
  pub readonly graded: List<Accepted> = [],
}
  claim @screened_count >= 0 and @multipliers.size == @screened_count * @limb_count

pub fn Entrants.new(limb_count: Size) -> Entrants {
  claim result.screened_count == 0 and result.graded.size == 0

  Entrants { limb_count }
}

pub fn Entrants.size(self) -> Size { @screened_count + @graded.size }

// It's the lowest standing for a number that no candidate has.
pub spec fn Entrants.standing(self, number: Int, criteria: Criteria) -> Standing {
  opaque

  claim result.merit.is_valid()

  if 0 <= number < @screened_count {
    return screened_standing(@multipliers[number * @limb_count..][..@limb_count], criteria)
  }

  accepted = @graded.get(number - @screened_count)
    else return Standing { merit: ratio(0, 1), multiplier: 0 }
  standing_of(accepted.multiplier, accepted.worst, criteria)
}

pub fn Entrants.get(self, number: Int) -> Entrant {
  claim (result is :graded(_)) == (number >= @screened_count)
  claim every criteria: Criteria { result.standing(criteria) == @standing(number, criteria) }

  if number >= @screened_count { return :graded(@graded[number - @screened_count]) }
  :screened(@multipliers[number * @limb_count..][..@limb_count])
}

pub fn Entrants.add_screened(edit self, multipliers: [u64], count: Size) {
  require multipliers.size == count * @limb_count
  claim @screened_count == old @screened_count + count and @graded.size == (old @graded).size

  @multipliers.extend(multipliers)
  @screened_count += count
}

pub fn Entrants.add_graded(edit self, take accepted: Accepted) {
  claim @screened_count == old @screened_count and @graded.size == (old @graded).size + 1

  @graded.push(accepted)
}

pub fn Entrants.append(edit self, take other: Entrants) {
  claim @screened_count == old @screened_count + old other.screened_count
  claim @graded.size == (old @graded).size + (old other.graded).size

  @add_screened(other.multipliers, other.screened_count)
  @graded.append(take other.graded)
}

// Returns the candidates with these numbers, which have to be in ascending order.
pub fn Entrants.only(self, numbers: [u64]) -> Entrants {
  proved require every at in 1..numbers.size { numbers[at - 1] <= numbers[at] }
  claim result.screened_count + result.graded.size == numbers.size
  claim every at, number in numbers {
    every criteria: Criteria { result.standing(at, criteria) == @standing(number, criteria) }
  }

  var kept = Entrants { limb_count: @limb_count }
  for done, number in numbers {
    invariant kept.limb_count == @limb_count and kept.screened_count + kept.graded.size == done

    kept.push(@get(Int(number)))
  }

  kept
}

fn Entrants.push(edit self, entrant: Entrant) {
  proved require entrant is :graded(_) or @graded.size == 0
  spec size = old @screened_count + (old @graded).size
  claim @limb_count == old @limb_count and @screened_count + @graded.size == size + 1
  claim entrant is :graded(_) or @graded.size == 0
  claim every criteria: Criteria { @standing(size, criteria) == entrant.standing(criteria) }
  claim every at in 0..size {
    every criteria: Criteria { @standing(at, criteria) == (old self).standing(at, criteria) }
  }

  match entrant {
    :screened(limbs) => @add_screened(limbs, 1)
    :graded(accepted) => @add_graded(accepted)
  }
}
