import big { Integer }
import random
import ./grading { Criteria }
import ./helpers { stops, whole }
import ./samples { Sample, Shape }
import ./wholes { integer_in }
import ./lattice { Dimension }

pub fn finder_for(multipliers: [Integer], modulus: Integer, last: Dimension) -> Finder {
  plan = Plan.of(modulus, last) else panic("too large")
  limbs = multipliers.map(multiplier => multiplier.magnitude.low_limbs(plan.limb_count))
  var finder = Finder(plan, modulus)
  for _ in 0..2 { finder.find(limbs.map(each_one => each_one[..])) }
  finder
}

// Compares what it finds with exact grading, and returns how many it left out.
fn expect_exact_vectors(multipliers: [Integer], modulus: Integer, last: Dimension) -> Int {
  groups = finder_for(multipliers, modulus, last).groups
  criteria = Criteria(modulus, last)
  for at, multiplier in multipliers {
    (evidence, lane) = (groups[at / lane_count], at % lane_count)
    if (evidence.found >> lane) & 1 == 0 { continue }

    :accepted(accepted) = criteria.grade(multiplier) else panic("rejected")
    expect integer_in(evidence.multiplier, lane) == multiplier and evidence.vectors.size == last - 1
    for k, vectors in evidence.vectors {
      expected = accepted.vectors[k]
      expect vectors.coordinates.map(digits => integer_in(digits, lane)) == expected.coordinates
      expect integer_in(vectors.squared_length, lane) == expected.squared_length
    }
  }

  multipliers.size - groups.sum(evidence => evidence.found.count_ones())
}

test "the finder finds the vectors of nearly all random multipliers" {
  bits = each(64, 78, 103, 127, 128, 256)
  var rng = random.new(3)
  multipliers = List.filled_by(each(64, 43), _ => samples.below(edit rng, bits))
  expect expect_exact_vectors(multipliers, whole(1).shl(bits).sub_int(bits % 2), 8) <= 1
}

test "whatever the finder finds in lopsided lattices is right" (sample: Sample, last: Dimension) {
  modulus = sample.trial().modulus
  multipliers = Shape.all.map(shape => {
    Sample { ..sample, shape }.trial().multiplier.magnitude
      .low_bits(Int(sample.bits) + 1)
      .to_integer()
  })

  if Plan.of(modulus, last) is not none { _ = expect_exact_vectors(multipliers, modulus, last) }
}

test "the finder leaves out multipliers with two shortest vectors" {
  modulus = each(2, 5, 64, 1009, 65536)
  multipliers = List.filled_by(64, at => whole(at * 37))
  _ = expect_exact_vectors(multipliers, whole(modulus), each(2, 4, 8))
  expect expect_exact_vectors([whole(2)], whole(5), 2) == 1
}

// This finder searches the lattices of one modulus, and checks its vectors against another.
test "the finder stops on a vector that fails its check" {
  searched = Plan.of(whole(1).shl(128), 8) else panic("too large")
  offset = each(0, 1)
  var rng = random.new(6)
  multipliers =
    List.filled_by(each(8, 64), _ => samples.below(edit rng, 128).magnitude.low_limbs(2))
  is_stopped = stops(() => {
    var finder = Finder(searched, whole(1).shl(128).sub_int(offset))
    finder.find(multipliers.map(each_one => each_one[..]))
  })

  expect is_stopped == (offset == 1)
}

// Their products have digits that are larger than the modulus, which `reduce` once left out.
test "the finder's check passes multipliers that are far above a small modulus" {
  (modulus, bits) = each((243, 25), (564069, 25), (47873217, 51))
  var rng = random.new(5)
  multipliers = List.filled_by(64, _ => samples.below(edit rng, bits))
  _ = expect_exact_vectors(multipliers, whole(modulus), each(4, 8))
}
