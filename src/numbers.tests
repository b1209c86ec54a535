fn decimal_of(text: Str) -> Text? { parse_whole(text).map(number => number.decimal()) }

test "a whole number can be written in three ways" {
  expect decimal_of("0") == "0" and decimal_of("0065539") == "65539"
  expect decimal_of("0xDa942042e4dd58b5") == "15750249268501108917" and decimal_of("0X10") == "16"
  expect decimal_of("2^128") == "340282366920938463463374607431768211456"
  expect decimal_of("2^31-1") == "2147483647" and decimal_of("2^4+0x10") == "32"
  expect decimal_of("2^0") == "1" and decimal_of("2^2-4") == "0"
}

test "text that's in none of a whole number's three forms is refused" {
  text = each(
    "",
    "-1",
    "+1",
    "1.0",
    "1e3",
    "1 2",
    "0x",
    "0x-1",
    "ff",
    "3^2",
    "2^",
    "2^-1",
    "2^+1",
    "2^3-",
    "2^3-9",
    "2^3+-1",
    "2^3+1+1",
    "2^4294967296",
    "2^é",
    "2^3+é",
  )

  expect parse_whole(text) is none
}

test "a whole number has no limit on its digits" {
  expect decimal_of("9".repeat(6000)) == "9".repeat(6000)
}

test "a whole number that's printed reads back" (limbs: List<u64>) {
  number = big.Nat.from_limbs(limbs).to_integer()
  expect parse_whole(number.decimal()) == number
  expect parse_whole("0x{number.to_radix(16)}") == number
}

fn fraction_of(text: Str) -> Text? {
  parse_threshold(text).map(fraction => "{fraction.numerator}/{fraction.denominator}")
}

test "a threshold is read exactly" {
  expect fraction_of("0.7") == "7/10" and fraction_of(".25") == "25/100"
  expect fraction_of("0") == "0/1" and fraction_of("1") == "1/1" and fraction_of("1.0") == "10/10"
  expect fraction_of("0.50000000000000000001") == "50000000000000000001/100000000000000000000"
}

test "a threshold has to be a decimal from 0 to 1" {
  text = each("", ".", "-0.1", "0.-1", "1.00000000000000000001", "70", "0.7.1", "7e-1", "nan")
  expect parse_threshold(text) is none
}
