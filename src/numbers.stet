// Reads the numbers that a user supplies, exactly.
import big { Integer }
import system { no_limit }
import ./merit { Fraction }

// Reads a whole number that isn't negative: decimal, hexadecimal after 0x, or 2^K with an optional
// +C or -C.
pub fn parse_whole(text: Str) -> Integer? {
  claim if result is some(number) { not number.negative }

  power = text.strip_prefix("2^") else return parse_digits(text)
  sign_at = power.find_in(signs) else power.size
  exponent = try u32.of(try power[..sign_at].to_u64())
  leading = Integer.from_int(1).shl(exponent)
  if sign_at == power.size { return leading }

  offset = try parse_digits(power[sign_at + 1..])
  number = if power[sign_at] == '+' { leading.add(offset) } else { leading.sub(offset) }
  if number.negative { none } else { number }
}

const signs = ascii_set("+-")

fn parse_digits(text: Str) -> Integer? {
  number = if (text.strip_prefix("0x") else text.strip_prefix("0X")) is some(digits) {
    try big.Nat.parse_radix(digits, 16, no_limit)
  } else {
    try big.Nat.parse_decimal(text, no_limit)
  }

  number.to_integer()
}

// Reads a decimal from 0 to 1, with any number of places.
pub fn parse_threshold(text: Str) -> Fraction? {
  (units, after_point) = text.cut('.')
  places = after_point else ""
  numerator = (try big.Nat.parse_decimal("{units}{places}", no_limit)).to_integer()
  denominator = Integer.from_int(10).pow(places.size)
  if numerator.compare(denominator) > 0 { return none }
  Fraction { numerator, denominator }
}
