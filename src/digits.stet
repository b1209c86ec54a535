// Long integers that are held exactly in floats, so that vector instructions can work on them.
//
// A number is the sum of its digits. The digit in place p is a whole multiple of that place's unit,
// 2^(26 p), and is at most 2^26 units either side of zero. A number of `size` places is below half
// of the next place's unit.
import big { Integer, Nat }
import ./lanes { Lanes, all_lanes, where_less }

pub const digit_bits = 26

pub const radix = (1.0).ldexp(digit_bits)

// Digits can be multiplied by whole weights and added up, if the weights' magnitudes add up to less
// than this. Every partial sum is then below 2^53 units, even with a carry, so none is rounded.
pub const max_weight = (1.0).ldexp(27) - 1024.0

// A sum can have products in this many places. Rounding the carries of a longer one could overflow.
pub const max_places = 35

const units = List.filled_by(40, place => (1.0).ldexp(digit_bits * place))

pub inline fn unit_of(place: Int) -> F64 { units[place] }

// Returns the digit of a sum in the place before the one whose unit is `next_unit`, and leaves the
// rest in `carry`. The digit is *balanced*: it's at most half of `next_unit`.
pub inline fn carry_out(sum: Lanes, next_unit: F64, edit carry: Lanes) -> Lanes {
  carry = sum.rounded_to(next_unit)
  sum - carry
}

// Returns how many places some numbers need, from their rounded magnitudes. If their digits are
// balanced, those in any later place are zero.
pub inline fn places_for(magnitudes: Lanes) -> Size {
  var size: Size = 1, most = 0.499 * radix
  while where_less(all_lanes(most), magnitudes) != 0 { (size, most) = (size + 1, most * radix) }
  size
}

// Returns a number's digits, none of which is negative.
pub fn digits_of(number: Nat, size: Size) -> List<F64> {
  List.filled_by(size, place => digit_at(number.limbs, place))
}

pub fn digit_at(limbs: [u64], place: Size) -> F64 { F64(bits_at(limbs, place)) * unit_of(place) }

pub fn bits_at(limbs: [u64], place: Size) -> u32 {
  (at, shift) = (digit_bits * place / 64, digit_bits * place % 64)
  low = if at < limbs.size { limbs[at] >> shift } else { 0 }
  high = if at + 1 < limbs.size and shift > 0 { limbs[at + 1] <<% (64 - shift) } else { 0 }
  u32((low | high) % (1 << digit_bits))
}

pub fn integer_of(digits: [F64]) -> Integer {
  var total = Integer.from_int(0)
  for digit in digits {
    total = total.add(Integer.from_float(digit) else panic("not a digit"))
  }

  total
}

// Sets the bits of a digit that isn't negative. They have to be clear, and within the limbs.
pub fn put_digit(edit limbs: [u64], place: Size, digit: F64) {
  (at, shift) = (digit_bits * place / 64, digit_bits * place % 64)
  bits = u64((digit / unit_of(place)).to_int() else panic("not a digit"))
  if bits == 0 { return }

  limbs[at] |= bits <<% shift
  if shift > 0 and bits >> (64 - shift) != 0 { limbs[at + 1] |= bits >> (64 - shift) }
}

// No number of this many bits is longer in decimal, since 10 / 33 is just above log10(2).
pub fn most_decimal_digits(bits: Size) -> Size { bits * 10 / 33 + 1 }
