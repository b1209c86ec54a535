import ./helpers { whole }

type Entry = Int where -3 <= it <= 3

// The claims don't rule out a stop, or a point that's past the bound. Each unit of a point
// adds at least 5 to the length of these rows' sum, so no coordinate can be past 3.
test "the exact search lists just the points within the bound" (
  entries: [[Entry; 3]; 3],
  bound: u8,
) {
  columns = List.filled_by(3, column => {
    List.filled_by(3, row => entries[row][column] + if row == column { 14 } else { 0 })
  })

  var expected = List<(List<Int>, Int)>()
  for number in 0..7 * 7 * 7 {
    point: List<Int> = [number % 7 - 3, number / 7 % 7 - 3, number / 49 - 3]
    value = columns.sum(
      column => (column[0] * point[0] + column[1] * point[1] + column[2] * point[2]).pow(2)
    )
    if value <= bound { expected.push((point, value)) }
  }

  form = gram_form(columns.map(column => column.map(whole)))
  expect points_within(form, whole(bound))
    == expected.map(((point, value)) => Found { point: point.map(whole), value: whole(value) })
}
