part of wholes

proof fn no_digits(number: [Wholes], lane: Lane) {
  require every digit in number { digit.of[lane] == 0 }
  claim value(number, lane) == 0

  if number.size > 0 { no_digits(number[1..], lane) }
}

proof fn with_digit(number: [Wholes], place: Int, digit: Wholes, lane: Lane) {
  require 0 <= place < number.size
  claim value(number.with_item_at(place, digit), lane)
    == value(number, lane) + (digit.of[lane] - number[place].of[lane]) * base.power(place)

  if place > 0 { with_digit(number[1..], place - 1, digit, lane) }
}

proof fn next_digit(number: [Wholes], place: Int, lane: Lane) {
  require 0 <= place < number.size
  claim value(number[..place + 1], lane)
    == value(number[..place], lane) + number[place].of[lane] * base.power(place)

  if place > 0 { next_digit(number[1..], place - 1, lane) }
}

// The lowest digit that isn't zero is too small for the higher ones to cancel.
proof fn some_digit(number: [Wholes], lane: Lane) {
  require every digit in number { -base < digit.of[lane] < base }
  claim value(number, lane) != 0 or every digit in number { digit.of[lane] == 0 }

  if number.size > 0 { some_digit(number[1..], lane) }
}

proof fn splits(sum: Int) {
  require Int.min_value() <= sum <= Int.max_value()
  claim sum == low_digit(sum) + base * carry_of(sum) by bits
}
