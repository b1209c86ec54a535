// Multipliers and moduli for tests to try. Random multipliers nearly always give a well-rounded
// lattice, so most of these are shaped to give a lopsided one, which is where floats run short.
import big { Integer, Nat }
import random

pub type Shape = any_size | short | near_fraction | sparse | near_root | near_modulus

pub data Sample { bits: u8, is_power_of_two: Bool, shape: Shape, seed: u32 }

pub data Trial { multiplier: Integer, modulus: Integer }

// The modulus has up to 256 times `scale` bits.
pub fn Sample.trial(self, scale: Int = 1) -> Trial {
  var rng = random.new(@seed)
  bits = (Int(@bits) + 1) * scale
  one = Integer.from_int(1)
  modulus = if @is_power_of_two { one.shl(bits) } else { below(edit rng, bits).add(one.shl(bits)) }
  short = below(edit rng, rng.below(bits + 1))
  multiplier = match @shape {
    :any_size => below(edit rng, bits + 2)
    :short => short
    :near_fraction => {
      division = modulus.div_rem_floor(below(edit rng, rng.below(bits)).add(one)) else panic("zero")
      division.quotient.add(short)
    }
    :sparse => one.shl(rng.below(bits)).add(one.shl(rng.below(bits))).add_int(rng.below(4) - 1)
    :near_root => one.shl(bits / (2 + rng.below(7))).add_int(rng.below(3) - 1)
    :near_modulus => modulus.sub(short)
  }

  Trial { multiplier, modulus }
}

pub fn below(edit rng: random.Rng, bits: Size) -> Integer {
  var limbs = List<u64>()
  for _ in 0..=bits / 64 {
    limbs.push((u64(rng.below(1 << 32)) << 32) | u64(rng.below(1 << 32)))
  }

  Nat.from_limbs(limbs).low_bits(bits).to_integer()
}

// Returns a trial whose two shortest vectors in dimension 2 have coordinates of about `bits`
// bits, and lengths that differ by about `step`.
pub fn near_tie(edit rng: random.Rng, bits: Size, step: Integer) -> Trial {
  x = below(edit rng, bits - 1).add(Integer.from_int(1).shl(bits))
  y = below(edit rng, bits - 1).add(Integer.from_int(1).shl(bits))

  // The vectors are (x, y) and (-x - step, y + 1).
  other_x = x.add(step)
  Trial { multiplier: x.add(other_x), modulus: x.mul(y.add_int(1)).add(y.mul(other_x)) }
}
