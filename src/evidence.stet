// Vectors for eight multipliers that are known to be in their lattices, as lattice.stet has them
// for one.
import big { Integer, is_congruent }
import ./lanes { Lane, has_lane, lane_count }
import ./lattice { is_in_lattice, polynomial, sum_of_squares }
import ./wholes {
  Wholes, add_product, balance, in_all_lanes, nonzero_lanes, reduce, trim, value, zero, zero_lanes,
}

pub spec fn in_lane(coordinates: [List<Wholes>], lane: Lane) -> [Int] {
  coordinates.map(coordinate => value(coordinate, lane))
}

// A vector for each lane.
pub type Vectors {
  pub readonly coordinates: List<List<Wholes>>,
  pub readonly squared_length: List<Wholes>,
}
  claim every lane in 0..lane_count {
    value(@squared_length, lane) == sum_of_squares(in_lane(@coordinates, lane))
  }

pub fn Vectors.new(take coordinates: List<List<Wholes>>) -> Vectors {
  claim result.coordinates == old coordinates

  var sum = zero(2 * most_places(coordinates) + 1)
  for at, coordinate in coordinates {
    invariant every lane in 0..lane_count {
      value(sum, lane) == sum_of_squares(in_lane(coordinates[..at], lane))
    }

    add_product(edit sum, coordinate, coordinate)
  }

  balance(edit sum)
  trim(edit sum)
  Vectors { coordinates, squared_length: sum }
}

fn most_places(numbers: [List<Wholes>]) -> Size {
  var most: Size = 0
  for number in numbers { most = max(most, number.size) }
  most
}

// A modulus, in the forms that a check needs.
pub type Divisor { pub readonly exact: ProofOnly<Integer>, digits: List<Wholes>, rounded: F64 }
  claim @exact.value() > 0
  claim every lane in 0..lane_count { value(@digits, lane) == @exact.value() }

pub fn Divisor.new(modulus: Integer) -> Divisor {
  require modulus.sign() > 0
  claim result.exact == modulus

  rounded = modulus.to_float() else panic("too large for lanes")
  Divisor { exact: proof_only(modulus), digits: in_all_lanes(modulus), rounded }
}

spec fn are_solutions(vectors: [Vectors], multiplier: [Wholes], modulus: Int, lane: Lane) -> Bool {
  every one in vectors {
    is_in_lattice(in_lane(one.coordinates, lane), value(multiplier, lane), modulus)
  }
}

pub type Evidence {
  pub readonly modulus: ProofOnly<Integer>,
  pub readonly multiplier: List<Wholes>,
  pub readonly vectors: List<Vectors>,  // From dimension 2 up.
  pub readonly found: u64,              // A bit for each lane that has all of its vectors.
}
  // Each vector that was found is nonzero, and satisfies its congruence.
  claim every lane in 0..lane_count {
    if has_lane(@found, lane) { are_solutions(@vectors, @multiplier, @modulus.value(), lane) }
  }

// The program stops if a vector that was found isn't a nonzero solution of its congruence. This is
// the only way to make Evidence, so a mistake in a search can't put a false vector in a report.
pub fn Evidence.checked(
  take multiplier: List<Wholes>,
  take vectors: List<Vectors>,
  found: u64,
  modulus: Divisor,
) -> Evidence {
  claim result.modulus == modulus.exact and result.multiplier == old multiplier

  if found & ~solutions_in(vectors, multiplier, modulus) != 0 { panic("left the lattice") }
  Evidence { modulus: modulus.exact, multiplier, vectors, found }
}

// Returns a bit for each lane whose vectors are all nonzero and satisfy their congruences.
simd fn solutions_in(vectors: [Vectors], multiplier: [Wholes], modulus: Divisor) -> u64 {
  claim every lane in 0..lane_count {
    if has_lane(result, lane) {
      are_solutions(vectors, multiplier, modulus.exact.value(), lane)
    }
  }

  powers = powers_of(multiplier, vectors.size + 1, modulus)
  var solutions: u64 = 0xff
  for one in vectors {
    left = remainder_of(one.coordinates, powers, proof_only(multiplier), modulus)
    solutions &= zero_lanes(left) & nonzero_lanes(one.squared_length)
  }

  solutions
}

spec fn are_powers(powers: [List<Wholes>], multiplier: [Wholes], modulus: Divisor) -> Bool {
  every exponent, power in powers {
    every lane in 0..lane_count {
      is_congruent(
        value(power, lane),
        value(multiplier, lane).power(exponent),
        modulus.exact.value(),
      )
    }
  }
}

// Returns `count` numbers that are congruent to 1, a, a^2 and so on.
fn powers_of(multiplier: [Wholes], count: Size, modulus: Divisor) -> List<List<Wholes>> {
  claim are_powers(result, multiplier, modulus)

  var powers: List<List<Wholes>> = [[Wholes { of: [1; lane_count] }]]
  while powers.size < count {
    invariant powers.size > 0 and are_powers(powers, multiplier, modulus)

    last = powers[powers.size - 1]
    var power = zero(max(multiplier.size + last.size, modulus.digits.size) + 2)
    add_product(edit power, last, multiplier)
    reduce(edit power, modulus.digits, modulus.rounded)
    trim(edit power)
    powers.push(power)
  }

  powers
}

// Returns a small number that's congruent to x1 + a x2 + ... + a^(t-1) xt.
fn remainder_of(
  coordinates: [List<Wholes>],
  powers: [List<Wholes>],
  multiplier: ProofOnly<List<Wholes>>,
  modulus: Divisor,
) -> List<Wholes> {
  proved require are_powers(powers, multiplier, modulus)
  spec m = modulus.exact.value()
  claim every lane in 0..lane_count {
    is_congruent(
      polynomial(in_lane(coordinates, lane), value(multiplier, lane)),
      value(result, lane),
      m,
    )
  }

  var sum = zero(most_places(coordinates) + modulus.digits.size + 3)
  for at, coordinate in coordinates {
    invariant every lane in 0..lane_count {
      is_congruent(
        value(sum, lane),
        polynomial(in_lane(coordinates, lane)[..at], value(multiplier, lane)),
        m,
      )
    }

    add_product(edit sum, coordinate, powers[at])
    prove every lane in 0..lane_count {
      is_congruent(
        value(sum, lane),
        polynomial(in_lane(coordinates, lane)[..at + 1], value(multiplier, lane)),
        m,
      )
    } by {
      (xs, a) = (in_lane(coordinates, lane), value(multiplier, lane))
      lattice.next_term(xs, a, at)
    }
  }

  reduce(edit sum, modulus.digits, modulus.rounded)
  sum
}
