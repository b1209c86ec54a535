import ./lanes { Lanes, all_lanes, zeros }

test "a number's digits add up to it" (limbs: [u64; 4]) {
  number = Nat.from_limbs(limbs)
  expect integer_of(digits_of(number, 10)) == number.to_integer()
}

test "a sum is split into a balanced digit and a carry" (sum: i32, place: u8) {
  unit = unit_of(place % 20)
  var carry = zeros()
  digit = carry_out(all_lanes(F64(sum) * unit), unit * radix, edit carry).of[0]
  expect digit + carry.of[0] == F64(sum) * unit and digit.abs() <= unit * radix / 2.0
  expect (carry.of[0] / (unit * radix)).floor() == carry.of[0] / (unit * radix)
}

test "half of a place's unit needs that place" {
  sizes = [0.0, radix / 4.0, radix / 2.0, (1.0).ldexp(128), (1.0).ldexp(129)]
  expect sizes.map(size => places_for(all_lanes(size))) == [1, 1, 2, 5, 6]
}
