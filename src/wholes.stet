// Long integers in eight lanes, with arithmetic that's proved right.
//
// A number is a list of digits in base 2^26, lowest first, and a digit can have either sign. These
// are slower than the floats of digits.stet, whose exactness no proof can follow.
part proofs/wholes

import big { Integer, is_congruent }
import ./digits { digit_bits, places_for, unit_of }
import ./lanes { Lane, Lanes, each_lane, has_lane, lane_count, zeros }

const base = 1 << digit_bits

// One digit of each lane's number.
pub data Wholes { of: [Int; lane_count] }

pub spec fn value(number: [Wholes], lane: Lane) -> Int {
  opaque

  if number.size == 0 { 0 } else { number[0].of[lane] + base * value(number[1..], lane) }
}

pub inline fn each_whole(digit: fn(Lane) -> Int) -> Wholes {
  var of = [0; lane_count]
  for lane in 0..lane_count { of[lane] = digit(lane) }
  Wholes { of }
}

// Takes the digits in a place of some numbers that are held in floats. One that's out of range, as
// in a lane that has no candidate, is replaced by one that isn't.
pub inline fn Wholes.of_floats(digits: Lanes, place: Size) -> Wholes {
  counts = digits * (1.0 / unit_of(place))
  each_whole(k => counts.of[k].to_int_clamped(-base, base))
}

pub inline fn Wholes.floats(self) -> Lanes { each_lane(k => F64(i32(@of[k]))) }

// The digits have to be balanced, or else all positive.
pub inline fn rounded(number: [Wholes]) -> Lanes {
  var total = zeros()
  for place, digit in number { total += digit.floats() * unit_of(place) }
  total
}

pub fn zero(size: Size) -> List<Wholes> {
  claim every lane in 0..lane_count { value(result, lane) == 0 }

  number = List.filled(size, Wholes { of: [0; lane_count] })
  prove every lane in 0..lane_count { value(number, lane) == 0 } by { no_digits(number, lane) }
  number
}

// Returns the same number in every lane.
pub fn in_all_lanes(number: Integer) -> List<Wholes> {
  require not number.negative
  claim every lane in 0..lane_count { value(result, lane) == number.value() }

  if number.is_zero() { return [] }

  division = number.div_rem_floor(Integer.from_int(base)) else panic("no base")
  lowest = division.remainder.to_int() else panic("not a digit")
  var digits = in_all_lanes(division.quotient)
  spec rest = digits
  digits.insert(0, Wholes { of: [lowest; lane_count] })
  prove digits[1..] == rest
  digits
}

// Adds `factor`, a digit in place `offset`, times a number to a sum, with no carries.
inline fn add_multiple(edit sum: [Wholes], factor: Wholes, offset: Size, number: [Wholes]) {
  claim sum.size == (old sum).size
  claim every lane in 0..lane_count {
    value(sum, lane)
      == value(old sum, lane) + factor.of[lane] * base.power(offset) * value(number, lane)
  }

  for place, digit in number {
    invariant sum.size == (old sum).size
    invariant every lane in 0..lane_count {
      value(sum, lane)
        == value(old sum, lane)
          + factor.of[lane] * base.power(offset) * value(number[..place], lane)
    }

    spec before = sum
    total = copy sum[offset + place]
    sum[offset + place] =
      each_whole(k => total.of[k] + Int(i32(factor.of[k])) * Int(i32(digit.of[k])))
    prove every lane in 0..lane_count {
      value(sum, lane)
        == value(old sum, lane)
          + factor.of[lane] * base.power(offset) * value(number[..place + 1], lane)
    } by {
      with_digit(before, offset + place, sum[offset + place], lane)
      next_digit(number, place, lane)
      power_of_sum(base, offset, place)
    }
  }
}

// The sum has to have as many places as the two factors together, and isn't carried until
// `balance`.
pub simd fn add_product(edit sum: [Wholes], a: [Wholes], b: [Wholes]) {
  claim sum.size == (old sum).size
  claim every lane in 0..lane_count {
    value(sum, lane) == value(old sum, lane) + value(a, lane) * value(b, lane)
  }

  for place, digit in a {
    invariant sum.size == (old sum).size
    invariant every lane in 0..lane_count {
      value(sum, lane) == value(old sum, lane) + value(a[..place], lane) * value(b, lane)
    }

    add_multiple(edit sum, digit, place, b)
    prove every lane in 0..lane_count {
      value(sum, lane) == value(old sum, lane) + value(a[..place + 1], lane) * value(b, lane)
    } by {
      next_digit(a, place, lane)
    }
  }
}

// Carries, so that each digit but the last is *balanced*: it's at most half of the base.
pub simd fn balance(edit number: [Wholes]) {
  claim number.size == (old number).size
  claim every lane in 0..lane_count { value(number, lane) == value(old number, lane) }

  for place in 1..number.size {
    invariant number.size == (old number).size
    invariant every lane in 0..lane_count { value(number, lane) == value(old number, lane) }

    spec before = number
    (low, high) = (copy number[place - 1], copy number[place])
    carry = each_whole(k => (low.of[k] +% base / 2) >> digit_bits)
    number[place - 1] = each_whole(k => low.of[k] - carry.of[k] * base)
    spec between = number
    number[place] = each_whole(k => high.of[k] + carry.of[k])
    prove every lane in 0..lane_count { value(number, lane) == value(before, lane) } by {
      with_digit(before, place - 1, number[place - 1], lane)
      with_digit(between, place, number[place], lane)
    }
  }
}

// Drops the highest places, as long as they're zero in every lane.
pub simd fn trim(edit number: List<Wholes>) {
  claim every lane in 0..lane_count { value(number, lane) == value(old number, lane) }

  while number.size > 0 and zero_lanes(number[number.size - 1..]) == 0xff {
    invariant every lane in 0..lane_count { value(number, lane) == value(old number, lane) }

    spec before = number
    _ = number.pop()
    prove every lane in 0..lane_count { value(number, lane) == value(before, lane) } by {
      next_digit(before, number.size, lane)
      prove before[..number.size + 1] == before and before[..number.size] == number
      prove has_lane(0xff, lane)
    }
  }
}

// Returns a bit for each lane whose digits are all zero.
pub inline fn zero_lanes(number: [Wholes]) -> u64 {
  claim every lane in 0..lane_count {
    has_lane(result, lane) == every digit in number { digit.of[lane] == 0 }
  }

  claim every lane in 0..lane_count {
    if has_lane(result, lane) { value(number, lane) == 0 }
  }

  var bits = Wholes { of: [0; lane_count] }
  for place, digit in number {
    invariant every lane in 0..lane_count {
      (bits.of[lane] == 0) == every at in 0..place { number[at].of[lane] == 0 }
    }

    bits = each_whole(k => bits.of[k] | digit.of[k])
  }

  var mask: u64 = 0
  for k in 0..lane_count {
    mask |= if bits.of[k] == 0 { u64(1) << k } else { 0 }
  }

  prove every lane in 0..lane_count { has_lane(mask, lane) == (bits.of[lane] == 0) }
  prove every lane in 0..lane_count {
    if has_lane(mask, lane) { value(number, lane) == 0 }
  } by {
    no_digits(number, lane)
  }

  mask
}

// Subtracts multiples of the modulus until the number is at most about half of it, and balances it.
// Floats choose the multiples. The number's last two places have to be spare.
pub simd fn reduce(edit number: [Wholes], modulus: [Wholes], rounded_modulus: F64) {
  proved require every lane in 0..lane_count { value(modulus, lane) > 0 }
  claim every lane in 0..lane_count {
    is_congruent(value(number, lane), value(old number, lane), value(modulus, lane))
  }

  balance(edit number)
  for offset in reverse 0..places_for(rounded(number).abs() * (0.5 / rounded_modulus)) {
    invariant every lane in 0..lane_count {
      is_congruent(value(number, lane), value(old number, lane), value(modulus, lane))
    }

    quotient = (rounded(number) * (-1.0 / rounded_modulus / unit_of(offset))).rounded()
    factor = each_whole(k => quotient.of[k].to_int_clamped(-2 * base, 2 * base))
    spec before = number
    add_multiple(edit number, factor, offset, modulus)
    balance(edit number)
    prove every lane in 0..lane_count {
      is_congruent(value(number, lane), value(old number, lane), value(modulus, lane))
    } by {
      big.congruent_by_multiple(
        value(number, lane),
        value(before, lane),
        factor.of[lane] * base.power(offset),
        value(modulus, lane),
      )
      big.congruence_is_transitive(
        value(number, lane),
        value(before, lane),
        value(old number, lane),
        value(modulus, lane),
      )
    }
  }
}
