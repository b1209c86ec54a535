import random
import ./finder { finder_for }
import ./samples

test "the check refuses a vector with any digit changed, and the zero vector" {
  var rng = random.new(4)
  modulus = Integer.from_int(1).shl(128).sub_int(each(0, 159))
  evidence = finder_for(List.filled_by(8, _ => samples.below(edit rng, 128)), modulus, 8).groups[0]
  divisor = Divisor(modulus)
  expect solutions_in(evidence.vectors, evidence.multiplier, divisor) == 0xff
  for k, vectors in evidence.vectors {
    var all = copy evidence.vectors, emptied = copy vectors.coordinates
    for column, coordinate in vectors.coordinates {
      for place in 0..coordinate.size {
        var changed = copy vectors.coordinates
        changed[column][place].of[3] += 1
        all[k] = Vectors(changed)
        expect solutions_in(all, evidence.multiplier, divisor) == 0xf7

        emptied[column][place].of[0] = 0
      }
    }

    all[k] = Vectors(emptied)
    expect solutions_in(all, evidence.multiplier, divisor) == 0xfe
  }
}
