// RANDU, whose triples famously lie on 15 planes.
fn randu_vector(coordinates: [Int]) -> Vector? {
  Vector.checked(
    coordinates.map(x => Integer.from_int(x)),
    Integer.from_int(65539),
    Integer.from_int(1 << 31),
  )
}

test "a vector of the lattice is accepted, with its squared length" {
  vector = randu_vector([9, -6, 1]) else panic("refused")
  expect vector.squared_length == Integer.from_int(118) and vector.dimension() == 3
  expect randu_vector([-9, 6, -1]) is not none
  expect randu_vector([1 << 31, 0]) is not none
}

test "a near miss, a reversed vector and the zero vector are refused" {
  expect randu_vector([10, -6, 1]) is none
  expect randu_vector([1, -6, 9]) is none
  expect randu_vector([0, 0, 0]) is none
}
