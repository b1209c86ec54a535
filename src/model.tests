import big { Nat }
import ./basis { first_basis }

test "the model of (10, 0) and (-3, 1) has their heights" {
  model = model_of(first_basis(Nat.from_u64(3), Nat.from_u64(10)))
  expect model.mu == [[1.0, 0.0], [-0.3, 1.0]] and model.shifts == [0, 0]
  expect model.squared_heights == [100.0, 1.0]
}

test "a height that's lost in rounding is the row's noise instead" {
  one = Nat.from_u64(1)
  model = model_of(first_basis(one.shl(127), one.shl(128)))
  expect model.squared_noise[1] == (1.0).ldexp(2 * (127 - 42))
  expect model.squared_noise[1] <= model.squared_heights[1] <= 2.0 * model.squared_noise[1]
}

test "rows far outside a float's range are pictured within it" {
  model = model_of(first_basis(Nat.from_u64(3), Nat.from_u64(1).shl(5000)))
  expect model.shifts[1] == 0 and model.squared_heights[1].is_near(1.0, 1e-12)
  expect model.squared_heights[0] == (1.0).ldexp(2 * (5000 - model.shifts[0]))
  expect model.squared_heights[0] < 1e40
}

test "a model narrows only the wide gaps between its rows' scales" {
  expect gap_closing_shifts([1000, 10, 1020, 1000, 5000]) == [934, 0, 934, 934, 4858]
}
