// Writes long numbers in decimal, eight at a time, and puts text together from its end.
import ./digits { radix }
import ./lanes { Lane, Lanes, all_lanes, if_less, lane_count, where_less, zeros }
import ./wholes { Wholes, rounded }

// A *word* is eight decimal digits.
const word_radix = 1e8

// Returns how many words hold any number up to this.
pub fn words_for(magnitude: F64) -> Size {
  var count: Size = 1, limit = word_radix
  while magnitude * 1.001 > limit { (count, limit) = (count + 1, limit * word_radix) }
  count
}

// Where one number from each lane is kept.
pub data Numeral { start: Size, end: Size, lengths: [Int; lane_count], negative: u64 }

pub type Numerals {
  words: List<[u64; lane_count]> = [],  // As characters. Each number's last word comes first.
  values: List<Lanes> = [],
}

pub fn Numerals.new() -> Numerals { Numerals {} }

pub fn Numerals.clear(edit self) { @words.clear() }

// The number's digits have to be balanced, or else all positive.
pub simd fn Numerals.add(edit self, digits: [Wholes], word_count: Size) -> Numeral {
  total = rounded(digits)
  sign = if_less(total, zeros(), all_lanes(-1.0), all_lanes(1.0))

  // Horner's rule, with words that are at most half of their radix, so that no sum is rounded.
  @values.grow_to(word_count, zeros())
  edit values = @values[..word_count]
  for edit value in values { value = zeros() }
  for digit in reverse digits {
    var carry = digit.floats() * sign
    for edit value in values {
      sum = carry.plus_product(value, all_lanes(radix))
      carry = (sum * (1.0 / word_radix)).rounded()
      value = sum.minus_product(carry, all_lanes(word_radix))
    }
  }

  start = @words.size
  var borrow = zeros(), first_word = zeros(), length = all_lanes(1.0)
  for at, value in values {
    signed = value - borrow
    borrow = if_less(signed, zeros(), all_lanes(1.0), zeros())
    word = signed.plus_product(borrow, all_lanes(word_radix))
    first_word = if_less(zeros(), word, word, first_word)
    length = if_less(zeros(), word, all_lanes(F64(8 * at + 1)), length)
    @words.push(characters_of(word))
  }

  for power in [1e1, 1e2, 1e3, 1e4, 1e5, 1e6, 1e7] {
    length = if_less(first_word, all_lanes(power), length, length + 1.0)
  }

  var lengths = [0; lane_count]
  for k in 0..lane_count { lengths[k] = length.of[k].to_int_clamped(1, 1 << 20) }
  Numeral { start, end: @words.size, lengths, negative: where_less(total, zeros()) }
}

// Returns each word's eight characters, the first in the lowest byte.
pub inline fn characters_of(words: Lanes) -> [u64; lane_count] {
  var values = [u64(0); lane_count], characters = [u64(0); lane_count]
  for k in 0..lane_count { values[k] = u64(words.of[k].to_int_clamped(0, 99_999_999)) }
  for k in 0..lane_count { characters[k] = characters_of_word(u32.wrap(values[k])) }
  characters
}

// Each product and shift divides by a power of ten. The last does so for four pairs at once.
inline fn characters_of_word(word: u32) -> u64 {
  high = (u64(word) * 109_951_163) >> 40
  pairs = pairs_of(u32.wrap(high))
    | (pairs_of(u32.wrap(u64(word) -% u64(u32.wrap(high)) * 10_000)) <<% 32)
  tens = (((pairs <<% 6) +% (pairs <<% 5) +% (pairs <<% 3) -% pairs) >> 10) & 0x000f_000f_000f_000f
  ones = pairs -% (tens <<% 3) -% (tens <<% 1)
  tens | (ones <<% 8) | 0x3030_3030_3030_3030
}

inline fn pairs_of(four_digits: u32) -> u64 {
  high = (u64(four_digits) * 5243) >> 19
  high | ((u64(four_digits) -% u64(u32.wrap(high)) * 100) <<% 16)
}

// Text that grows at its front. A number can then be written in whole words, since the zeros before
// it will be overwritten.
pub type Page { bytes: List<u8>, start: Size }

// No write reaches further than this in front of the text.
const overshoot = 128

pub fn Page.new(capacity: Size) -> Page {
  Page { bytes: List.filled(overshoot + capacity, 0), start: overshoot + capacity }
}

pub fn Page.of(take text: Text) -> Page { Page { bytes: text.into_bytes(), start: 0 } }

pub fn Page.text(self) -> [u8] { @bytes[@start..] }

pub inline fn Page.make_room(edit self, size: Size) {
  if @start < overshoot + size { @grow(size) }
}

fn Page.grow(edit self, size: Size) {
  var larger = Page(2 * @text().size + size)
  larger.prepend(@text())
  self = larger
}

pub inline fn Page.prepend(edit self, text: [u8]) {
  @bytes[@start - text.size..@start].copy_from(text)
  @start -= text.size
}

// Takes the last `count` of eight characters, the first of which is in the lowest byte.
pub inline fn Page.prepend_word(edit self, characters: u64, count: Size) {
  @bytes.store_le64(@start - 8, characters)
  @start -= count
}

pub inline fn Page.prepend_spaces(edit self, count: Size) {
  for at in 0..=count by 16 {
    for half in [8, 16] { @bytes.store_le64(@start - at - half, 0x2020_2020_2020_2020) }
  }

  @start -= count
}

pub inline fn Page.prepend_number(edit self, numerals: Numerals, numeral: Numeral, lane: Lane) {
  for at, word in numerals.words[numeral.start..numeral.end] {
    @bytes.store_le64(@start - 8 * (at + 1), word[lane])
  }

  @start -= numeral.lengths[lane]
  @bytes[@start - 1] = '-'
  @start -= Int((numeral.negative >> lane) & 1)
}

// The least significant limb comes first.
pub inline fn Page.prepend_hexadecimal(edit self, limbs: [u64]) {
  var length = 1
  for at, limb in limbs {
    @bytes.store_be64(@start - 16 * at - 8, hexadecimal_characters(u32.wrap(limb)))
    @bytes.store_be64(@start - 16 * at - 16, hexadecimal_characters(u32.wrap(limb >> 32)))
    if limb != 0 { length = 16 * at + limb.bit_width().ceil_div(4) }
  }

  @start -= length
}

// The last is in the lowest byte.
inline fn hexadecimal_characters(bits: u32) -> u64 {
  halves = (u64(bits) | (u64(bits) << 16)) & 0x0000_ffff_0000_ffff
  bytes = (halves | (halves <<% 8)) & 0x00ff_00ff_00ff_00ff
  values = (bytes | (bytes <<% 4)) & 0x0f0f_0f0f_0f0f_0f0f
  letters = ((values + 0x0606_0606_0606_0606) >> 4) & 0x0101_0101_0101_0101
  values + 0x3030_3030_3030_3030 + letters * ('a' - '9' - 1)
}
