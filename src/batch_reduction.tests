import big { Integer, Nat }
import random
import ./batch { rows_in }
import ./digits { digit_at, digits_of }
import ./lattice { Vector, max_dimension }

// Each row is in the lattice, and the product of their lengths is near the modulus.
fn expect_reduced_from<n>(take batch: Batch<n>, multipliers: [Integer], modulus: Integer) {
  var reducer = Reducer.new<n>(digits_of(modulus.magnitude, batch.multiplier_size()))
  reducer.reduce(edit batch)
  for at, multiplier in multipliers {
    var product = Integer.from_int(1)
    for row in rows_in(batch, at) {
      vector = Vector.checked(row, multiplier, modulus) else panic("left the lattice")
      product = product.mul(vector.squared_length)
    }

    expect modulus.pow(2).compare(product) <= 0 and product.compare(modulus.pow(2).shl(n + 1)) < 0
  }

  if n < max_dimension {
    var next = Batch.new<n + 1>(batch.multiplier_size())
    var chosen = (u64(1) << multipliers.size) - 1
    batch.move_up(edit chosen, edit next)
    expect_reduced_from(next, multipliers, modulus)
  }
}

test "random multipliers' bases come out nearly perpendicular" {
  bits = each(32, 64, 127, 128, 256)
  modulus = Nat.from_u64(1).shl(bits).to_integer().sub_int(bits % 2)
  size = bits / 26 + 1
  var rng = random.new(1), batch = Batch.new<2>(size), multipliers = List<Integer>()
  for _ in 0..12 {
    limbs = List.filled_by(4, _ => (u64(rng.below(1 << 32)) << 32) | u64(rng.below(1 << 32)))
    multiplier = Nat.from_limbs(limbs).low_bits(bits)
    batch.add(place => digit_at(multiplier.limbs, place))
    multipliers.push(multiplier.to_integer())
  }

  expect_reduced_from(batch, multipliers, modulus)
}
