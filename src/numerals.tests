import big { Integer, Nat }
import ./wholes { add_product, balance, each_whole, in_all_lanes, zero }

fn expect_written(number: Integer) {
  var digits = zero(11)
  add_product(edit digits, [each_whole(_ => number.sign())], in_all_lanes(number.abs()))
  balance(edit digits)

  var numerals = Numerals(), page = Page(200)
  _ = numerals.add([each_whole(_ => 7)], 1)
  numeral = numerals.add(digits, words_for(number.abs().to_float() else panic("too large")))
  page.prepend_hexadecimal(number.magnitude.low_limbs(4))
  page.prepend_spaces(17)
  page.prepend_number(numerals, numeral, 5)
  page.prepend("<")
  expect page.text().utf8_lossy() == "<{number}{" ".repeat(17)}{number.magnitude.to_radix(16)}"
}

test "numbers are written as big integers write them" (
  limbs: [u64; 4],
  shift: u8,
  is_negative: Bool,
) {
  magnitude = Nat.from_limbs(limbs).shr(shift)
  expect_written(
    Integer.from_sign_and_magnitude(is_negative and not magnitude.is_zero(), magnitude)
  )
}

test "numbers around each power of ten, and half of each, are written as big integers write them" {
  power = Integer.from_int(10).pow(each(0..77))
  for number in [power, power.mul_int(5)] {
    for step in -1..=1 { expect_written(number.add_int(step)) }
  }
}

test "each group of four digits is right in both halves of a word" {
  for n in 0..10_000 {
    for word in [n * 10_001, n * 10_000, n * 10_000 + 9999] {
      expect characters_of_word(u32(word)).le_bytes()[..].utf8_lossy() == word.zero_pad(8)
    }
  }
}
