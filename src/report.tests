import big { Integer }
import random
import ./grading { Criteria }
import ./helpers { whole }
import ./lattice { Dimension }
import ./ranking { Keep }
import ./samples { Sample, Shape }

fn expect_plain_entries(multipliers: [Integer], modulus: Integer, last: Dimension, start: Size) {
  criteria = Criteria(modulus, last)
  contest = Contest(criteria, Keep {})
  var tally = contest.new_tally()
  contest.enter_all(edit tally, multipliers, 100)
  listing = contest.finish(tally).best

  room = contest.plan.map(plan => Writer(plan, modulus).entry_size)
  var expected = ""
  for at in start..listing.size() {
    text = entry.accepted_entry(at + 1, listing.entrant(at).evidence(criteria), modulus)
    expected.add(text)
    if listing.entrant(at) is :screened(_) { expect room is some(size) and text.size <= size }
  }

  var written = "", writer: Writer? = none
  for first in start..listing.size() by batch_size {
    page =
      ranked_entries(listing, first, min(first + batch_size, listing.size()), contest, edit writer)
    written.add(page.text().utf8_lossy())
  }

  expect written == expected
}

test "random multipliers' entries are the same in batches as one at a time" {
  bits = each(20, 48, 64, 127, 128, 256)
  var rng = random.new(5)
  multipliers = List.filled_by(110, at => samples.below(edit rng, bits + Int(at % 20 == 0)))
  expect_plain_entries(multipliers, whole(1).shl(bits).sub_int(bits % 2), each(2, 8), 3)
}

test "lopsided lattices' entries are the same in batches as one at a time" (
  sample: Sample,
  last: Dimension,
) {
  multipliers = Shape.all.map(shape => Sample { ..sample, shape }.trial().multiplier)
  near = multipliers.flat_map(multiplier => List.filled_by(6, at => multiplier.add_int(at)))
  expect_plain_entries(near, sample.trial().modulus, last, 0)
}

// These have equal vectors, equal merits in two dimensions and shared factors.
test "entries for small moduli are the same in batches as one at a time" {
  modulus = each(2, 36, 256, 1009, 7200)
  expect_plain_entries(List.filled_by(150, at => whole(at * 7)), whole(modulus), each(2, 4, 8), 0)
}

// Modulo 2 k^6, these have a squared length in dimension 3 that's k times the one in dimension 4.
test "entries with a tie for the worst dimension are the same in batches as one at a time" {
  (modulus, multipliers) = each(
    (8192, [1224, 2216, 3102, 3348, 942, 1528]),
    (31250, [4487, 9827, 14605, 8735, 9580, 133]),
    (93312, [21634, 215, 217, 647, 649, 1079]),
    (235298, [22789, 115775, 110403, 110781, 113640, 1277]),
  )

  copies = multipliers.flat_map(multiplier => List.filled(12, whole(multiplier)))
  expect_plain_entries(copies, whole(modulus), 4, 0)
}
