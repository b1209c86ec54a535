test "a figure that's too near a half isn't rounded in floats" {
  var sure: u64 = 0xff
  _ = surely_rounded(
    Lanes { of: [0.0, 0.4999, 0.5, 7812.5, 7812.500000001, 7812.501, 1e6, 2.0] },
    edit sure,
  )
  expect sure == 0b1110_0011
}
