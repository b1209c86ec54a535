// Long integers in eight lanes, with arithmetic that's proved right.
//
// A number is a list of digits in base 2^26, lowest first, and a digit can have either sign. These
// are slower than the floats of digits.stet, whose exactness no proof can follow.
part proofs/wholes

import big { Integer, is_congruent }
import ./digits { digit_bits, places_for, radix, unit_of }
import ./lanes { Lane, Lanes, each_lane, has_lane, lane_count, zeros }

const base = 1 << digit_bits

// One digit of each lane's number.
pub data Wholes { of: [Int; lane_count] }

pub spec fn value(number: [Wholes], lane: Lane) -> Int {
  opaque

  if number.size == 0 { 0 } else { number[0].of[lane] + base * value(number[1..], lane) }
}

pub inline fn each_whole(digit: fn(Lane) -> Int) -> Wholes {
  var of = [0; lane_count]
  for lane in 0..lane_count { of[lane] = digit(lane) }
  Wholes { of }
}

// Takes the digits in a place of some numbers that are held in floats. One that's out of range, as
// in a lane that has no candidate, is replaced by one that isn't.
pub inline fn Wholes.of_floats(digits: Lanes, place: Size) -> Wholes {
  counts = digits * (1.0 / unit_of(place))
  each_whole(k => counts.of[k].to_int_clamped(-base, base))
}

// The digits have to fit in 32 bits.
pub inline fn Wholes.floats(self) -> Lanes { each_lane(k => F64(i32.wrap(@of[k]))) }

// The digits have to be balanced, or else all positive.
pub inline fn rounded(number: [Wholes]) -> Lanes {
  var total = zeros()
  for place, digit in number { total += digit.floats() * unit_of(place) }
  total
}

pub fn zero(size: Size) -> List<Wholes> {
  claim every lane in 0..lane_count { value(result, lane) == 0 }

  number = List.filled(size, Wholes { of: [0; lane_count] })
  prove every lane in 0..lane_count { value(number, lane) == 0 } by { no_digits(number, lane) }
  number
}

// Returns the same number in every lane.
pub fn in_all_lanes(number: Integer) -> List<Wholes> {
  require not number.negative
  claim every lane in 0..lane_count { value(result, lane) == number.value() }

  if number.is_zero() { return [] }

  division = number.div_rem_floor(Integer.from_int(base)) else panic("no base")
  lowest = division.remainder.to_int() else panic("not a digit")
  var digits = in_all_lanes(division.quotient)
  digits.insert(0, Wholes { of: [lowest; lane_count] })
  digits
}

// A product of such digits takes one instruction, and needs no guard.
spec fn Wholes.is_small(self) -> Bool {
  every digit in @of { -2 * base <= digit < 2 * base }
}

inline fn are_small(number: [Wholes]) -> Bool {
  claim if result {
    every digit in number { digit.is_small() }
  }

  var excess = Wholes { of: [0; lane_count] }
  for place, digit in number {
    invariant every lane in 0..lane_count {
      if excess.of[lane] == 0 {
        every at in 0..place { -2 * base <= number[at].of[lane] < 2 * base }
      }
    }

    excess = each_whole(k => if -2 * base <= digit.of[k] < 2 * base { excess.of[k] } else { 1 })
  }

  zero_lanes([excess]) == 0xff
}

// Adds `factor`, a digit in place `offset`, times a number to a sum, with no carries.
inline fn add_multiple(edit sum: [Wholes], factor: Wholes, offset: Size, number: [Wholes]) {
  proved require factor.is_small() and every digit in number { digit.is_small() }
  claim sum.size == (old sum).size
  claim every lane in 0..lane_count {
    value(sum, lane)
      == value(old sum, lane) + factor.of[lane] * base.power(offset) * value(number, lane)
  }

  for place, digit in number {
    invariant every lane in 0..lane_count {
      value(sum, lane)
        == value(old sum, lane)
          + factor.of[lane] * base.power(offset) * value(number[..place], lane)
    }

    spec before = sum
    total = copy sum[offset + place]
    sum[offset + place] =
      each_whole(k => total.of[k] + Int(i32.wrap(factor.of[k])) * Int(i32.wrap(digit.of[k])))
    prove every lane in 0..lane_count {
      value(sum, lane)
        == value(old sum, lane)
          + factor.of[lane] * base.power(offset) * value(number[..place + 1], lane)
    } by {
      with_digit(before, offset + place, sum[offset + place], lane)
      next_digit(number, place, lane)
      power_of_sum(base, offset, place)
    }
  }
}

// The sum has to have as many places as the two factors together, and isn't carried until
// `balance`.
pub simd fn add_product(edit sum: [Wholes], a: [Wholes], b: [Wholes]) {
  require are_small(a) and are_small(b)
  claim sum.size == (old sum).size
  claim every lane in 0..lane_count {
    value(sum, lane) == value(old sum, lane) + value(a, lane) * value(b, lane)
  }

  for place, digit in a {
    invariant every lane in 0..lane_count {
      value(sum, lane) == value(old sum, lane) + value(a[..place], lane) * value(b, lane)
    }

    add_multiple(edit sum, digit, place, b)
    prove every lane in 0..lane_count {
      value(sum, lane) == value(old sum, lane) + value(a[..place + 1], lane) * value(b, lane)
    } by {
      next_digit(a, place, lane)
    }
  }
}

// Carries, so that each digit but the last is *balanced*: it's at most half of the base.
pub simd fn balance(edit number: [Wholes]) {
  claim number.size == (old number).size
  claim every lane in 0..lane_count { value(number, lane) == value(old number, lane) }

  _ = balance_between(edit number, 0, number.size - 1)
}

// Carries from place `first` up to place `last`, and returns the sum of those places, rounded.
inline fn balance_between(edit number: [Wholes], first: Size, last: Size) -> Lanes {
  require first <= last < number.size
  claim number.size == (old number).size
  claim every lane in 0..lane_count { value(number, lane) == value(old number, lane) }

  var sum = copy number[first], total = zeros(), unit = unit_of(first)
  for place in first..last {
    spec before = number.with_item_at(place, sum)
    (low, high) = (copy sum, copy number[place + 1])
    digit = each_whole(k => low_digit(low.of[k]))
    sum = each_whole(k => high.of[k] + carry_of(low.of[k]))
    number[place] = digit
    (total, unit) = (total + digit.floats() * unit, unit * radix)
    prove every lane in 0..lane_count {
      value(number.with_item_at(place + 1, sum), lane) == value(before, lane)
    } by {
      splits(low.of[lane])
      with_digit(before, place, digit, lane)
      with_digit(number, place + 1, sum, lane)
    }
  }

  number[last] = sum
  total + sum.floats() * unit
}

inline fn low_digit(sum: Int) -> Int { ((sum +% base / 2) & (base - 1)) - base / 2 }

inline fn carry_of(sum: Int) -> Int { ((sum >> (digit_bits - 1)) + 1) >> 1 }

// Drops the highest places, as long as they're zero in every lane.
pub simd fn trim(edit number: List<Wholes>) {
  claim every lane in 0..lane_count { value(number, lane) == value(old number, lane) }

  while number.size > 0 and zero_lanes(number[number.size - 1..]) == 0xff {
    spec before = number
    _ = number.pop()
    prove every lane in 0..lane_count { value(number, lane) == value(before, lane) } by {
      next_digit(before, number.size, lane)
    }
  }
}

// Returns a bit for each lane whose digits are all zero.
pub inline fn zero_lanes(number: [Wholes]) -> u64 {
  claim every lane in 0..lane_count {
    has_lane(result, lane) == every digit in number { digit.of[lane] == 0 }
  }

  claim every lane in 0..lane_count {
    if has_lane(result, lane) { value(number, lane) == 0 }
  }

  var bits = Wholes { of: [0; lane_count] }
  for place, digit in number {
    invariant every lane in 0..lane_count {
      (bits.of[lane] == 0) == every at in 0..place { number[at].of[lane] == 0 }
    }

    bits = each_whole(k => bits.of[k] | digit.of[k])
  }

  var mask: u64 = 0
  for k in 0..lane_count {
    mask |= if bits.of[k] == 0 { u64(1) << k } else { 0 }
  }

  prove every lane in 0..lane_count {
    if has_lane(mask, lane) { value(number, lane) == 0 }
  } by {
    no_digits(number, lane)
  }

  mask
}

// Returns a bit for each lane whose number isn't zero, if its digits are balanced.
pub inline fn nonzero_lanes(number: [Wholes]) -> u64 {
  claim every lane in 0..lane_count {
    if has_lane(result, lane) { value(number, lane) != 0 }
  }

  var large = Wholes { of: [0; lane_count] }
  for place, digit in number {
    invariant every lane in 0..lane_count {
      if large.of[lane] == 0 {
        every at in 0..place { -base < number[at].of[lane] < base }
      }
    }

    large = each_whole(k => if -base < digit.of[k] < base { large.of[k] } else { 1 })
  }

  mask = zero_lanes([large]) & ~zero_lanes(number)
  prove every lane in 0..lane_count {
    if has_lane(mask, lane) { value(number, lane) != 0 }
  } by {
    some_digit(number, lane)
  }

  mask
}

// Subtracts multiples of the modulus until the number is at most about half of it, and balances it.
// Floats choose the multiples. The number's last two places have to be spare.
pub simd fn reduce(edit number: [Wholes], modulus: [Wholes], rounded_modulus: F64) {
  require are_small(modulus)
  proved require every lane in 0..lane_count { value(modulus, lane) > 0 }
  claim every lane in 0..lane_count {
    is_congruent(value(number, lane), value(old number, lane), value(modulus, lane))
  }

  var total = balance_between(edit number, 0, number.size - 1)
  for offset in reverse 0..places_for(total.abs() * (0.5 / rounded_modulus)) {
    invariant every lane in 0..lane_count {
      is_congruent(value(number, lane), value(old number, lane), value(modulus, lane))
    }

    quotient = (total * (-1.0 / rounded_modulus / unit_of(offset))).rounded()
    factor = each_whole(k => quotient.of[k].to_int_clamped(-2 * base, 2 * base - 1))
    add_multiple(edit number, factor, offset, modulus)

    // The next quotient depends on the place below too, if the modulus is small.
    total = balance_between(
      edit number,
      max(offset - 1, 0),
      min(offset + modulus.size + 1, number.size - 1),
    )
  }
}
