// Reads 64 numbers at once, one in each lane, if they're plain decimal or plain hexadecimal.
//
// A number is cut into *words* of eight characters, from its end. The eight bytes of a word are
// checked and combined within a u64, so arithmetic on them is meant to wrap.
import big { Nat }
import ./batch { Strip, batch_size, max_groups, zero_strip }
import ./digits { bits_at, digit_bits, most_decimal_digits, unit_of }
import ./lanes { lane_count }
import ./cascade { Plan, max_modulus_bits }

type Row = [u64; batch_size]

// A word is worth `factor` in a place's digit.
data Term { word: Size, factor: u32 }

// How numbers that fit a plan are read in one radix.
type Notation { word_count: Size, terms: List<List<Term>> }

fn Notation.new(word_radix: u64, plan: Plan) -> Notation {
  var terms = List.filled(plan.digits.size, List<Term>()), power = Nat.from_u64(1), word: Size = 0
  while power.bit_length() <= plan.width {
    for place, edit list in terms {
      factor = bits_at(power.limbs, place)
      if factor != 0 { list.push(Term { word, factor }) }
    }

    power = power.mul(Nat.from_u64(word_radix))
    word += 1
  }

  Notation { word_count: word, terms }
}

pub type NumberReader {
  decimal: Notation,
  hexadecimal: Notation,
  top_bits: Int where 0 <= it < 64,  // How many bits a number can have in its last place.
  words: List<Row>,                  // The least significant first.
  pub digits: List<Strip<2>>,        // One for each place.
}

pub fn NumberReader.new(plan: Plan) -> NumberReader {
  decimal = Notation(100_000_000, plan)
  NumberReader {
    hexadecimal: Notation(1 << 32, plan),
    top_bits: plan.width - digit_bits * (plan.digits.size - 1),
    words: List.filled(decimal.word_count, [0; batch_size]),
    digits: List.filled(plan.digits.size + 1, zero_strip<2>()),
    decimal,
  }
}

// Decimal takes the most words.
const max_word_count = most_decimal_digits(max_modulus_bits).ceil_div(8)

// This many bytes of the text have to come before its first line. However short a line is, all of a
// number's words are loaded from before its end, and that can be a byte early, for a CR. The rest
// makes it a whole number of 32-byte vectors.
pub const padding = (8 * max_word_count + 1).round_up(32)

// Reads the lines that lie between each of `breaks` and the next, in the radix of the first. They
// can end with CR LF if it does. Returns a bit for each one that it could read. The others' digits
// mean nothing.
pub simd fn NumberReader.read(edit self, text: [u8], breaks: [Size]) -> u64 {
  require 2 <= breaks.size <= batch_size + 1, breaks[0] + 1 >= padding

  is_hexadecimal =
    text[breaks[0] + 1..].starts_with("0x") or text[breaks[0] + 1..].starts_with("0X")
  notation = if is_hexadecimal { @hexadecimal } else { @decimal }
  edit words = @words[..notation.word_count]

  count = breaks.size - 1
  var ends = [0; batch_size], lengths = [0; batch_size], faults = [u64(0); batch_size]
  for at in 0..count {
    (ends[at], lengths[at]) = (breaks[at + 1], breaks[at + 1] - breaks[at] - 1)
  }

  if text[breaks[1] - 1] == '\r' {
    for at in 0..count {
      is_return = Int(text[ends[at] - 1] == '\r')
      (ends[at], lengths[at]) = (ends[at] - is_return, lengths[at] - is_return)
    }
  }

  if is_hexadecimal {
    for at in 0..count {
      faults[at] = text.load_le16(min(breaks[at] + 1, text.size - 2))
    }

    for at in 0..batch_size {
      faults[at] = (faults[at] | 0x2000) ^ 0x7830
      lengths[at] -%= 2
    }
  }

  for at in 0..batch_size {
    faults[at] |= if 0 < lengths[at] <= 8 * words.size { 0 } else { 1 }
  }

  for word, edit row in words {
    shifted = text[padding - 1 - 8 * (word + 1)..]
    for at in 0..count { row[at] = shifted.load_le64(ends[at] -% (padding - 1)) }
  }

  for word, edit row in words {
    for group in 0..max_groups {
      var values = [u64(0); lane_count], found = [u64(0); lane_count]
      at = group * lane_count
      for k in 0..lane_count {
        values[k] = last_bytes(row[at + k], lengths[at + k] -% 8 * word)
      }

      if is_hexadecimal {
        for k in 0..lane_count { found[k] = hexadecimal_faults(values[k]) }
        for k in 0..lane_count { values[k] = hexadecimal_value(values[k]) }
      } else {
        for k in 0..lane_count { found[k] = decimal_faults(values[k]) }
        for k in 0..lane_count { values[k] = decimal_value(values[k]) }
      }

      for k in 0..lane_count { faults[at + k] |= found[k] }
      for k in 0..lane_count { row[at + k] = values[k] }
    }
  }

  var sums = [u64(0); batch_size]
  for place, terms in notation.terms {
    // There are at most 10 terms of 58 bits.
    for term in terms {
      row = words[term.word]
      for at in 0..batch_size { sums[at] +%= u64(u32.wrap(row[at])) * u64(term.factor) }
    }

    if place == notation.terms.size - 1 {
      for at in 0..batch_size { faults[at] |= sums[at] >> @top_bits }
    }

    unit = unit_of(place)
    edit strip = @digits[place]
    for at in 0..batch_size { strip[at] = F64(Int(sums[at] % (1 << digit_bits))) * unit }
    for at in 0..batch_size { sums[at] >>= digit_bits }
  }

  var readable: u64 = 0
  for at in 0..batch_size {
    readable |= if faults[at] == 0 { u64(1) << at } else { 0 }
  }

  readable
}

const each_byte: u64 = 0x0101_0101_0101_0101

// Turns the characters 0 to 9 into their values, and clears all but the last `count`.
inline fn last_bytes(word: u64, count: Int) -> u64 {
  dropped = 64 - 8 * count.clamp(1, 8)
  if count > 0 { ((word ^ (0x30 * each_byte)) >> dropped) <<% dropped } else { 0 }
}

inline fn decimal_faults(bytes: u64) -> u64 {
  ((bytes +% 0x76 * each_byte) | bytes) & (0x80 * each_byte)
}

// After `last_bytes`, the letters are 0x51 to 0x56 and 0x71 to 0x76.
inline fn letters_in(bytes: u64) -> u64 { (bytes >> 6) & each_byte }

inline fn hexadecimal_digits(bytes: u64) -> u64 {
  (bytes & (0x0f * each_byte)) +% (letters_in(bytes) | (letters_in(bytes) <<% 3))
}

inline fn hexadecimal_faults(bytes: u64) -> u64 {
  (letters, values) = (letters_in(bytes), hexadecimal_digits(bytes))
  wrong_high_half = (bytes | (letters <<% 5)) ^ ((letters <<% 7) -% (letters <<% 4))
  wrong_low_half = ((values +% 6 * each_byte) ^ (letters <<% 4)) | values
  (wrong_high_half | wrong_low_half) & (0xf0 * each_byte)
}

// These join eight digits, the first in the lowest byte, by pairs, then fours and then all. They
// use shifts where they can, since a product of 64-bit lanes takes several instructions.
inline fn hexadecimal_value(bytes: u64) -> u64 {
  values = hexadecimal_digits(bytes)
  pairs = ((values <<% 4) | (values >> 8)) & 0x00ff_00ff_00ff_00ff
  fours = ((pairs <<% 8) | (pairs >> 16)) & 0x0000_ffff_0000_ffff
  u64(u32.wrap((fours <<% 16) | (fours >> 32)))
}

inline fn decimal_value(values: u64) -> u64 {
  pairs = ((values <<% 3) +% (values <<% 1) +% (values >> 8)) & 0x00ff_00ff_00ff_00ff
  fours = ((pairs <<% 6) +% (pairs <<% 5) +% (pairs <<% 2) +% (pairs >> 16)) & 0x0000_ffff_0000_ffff
  u64(u32.wrap(fours)) * 10_000 + (fours >> 32)
}
