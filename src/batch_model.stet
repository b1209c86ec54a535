// The Gram-Schmidt decomposition of eight bases, as model.stet has it for one.
import ./lanes { Lanes, all_lanes, store, zero_matrix, zero_row }

// Row k is its perpendicular part plus mu[k][j] times that of each row j before it.
pub data Model<n> { mu: [[Lanes; n]; n], squared_heights: [Lanes; n] }

pub fn Model.new<n>() -> Model<n> {
  Model<n> { mu: zero_matrix<n>(), squared_heights: zero_row<n>() }
}

// Pictures the first `size` coordinates of the rows, by the modified Gram-Schmidt process.
pub inline fn Model.picture(edit self, of: [[Lanes; n]; n], size: Int) {
  var rows = zero_matrix<n>()
  for k in 0..n { store(edit rows[k], of[k]) }
  for j in 0..size {
    // The products with row j are built side by side, so that none waits for its last step.
    var products = zero_row<n>()
    for column in 0..size {
      for k in j..n {
        products[k] = if column == 0 {
          rows[k][0] * rows[j][0]
        } else {
          products[k].plus_product(rows[k][column], rows[j][column])
        }
      }
    }

    @squared_heights[j] = products[j]
    inverse = all_lanes(1.0) / products[j]
    for k in j + 1..n {
      mu = products[k] * inverse
      @mu[k][j] = mu
      for column in 0..size {
        rows[k][column] = rows[k][column].minus_product(mu, rows[j][column])
      }
    }
  }
}

// Returns weights with which the rows add up to 0 in every coordinate but the last. Above dimension
// 3, the last weight is 1.
pub inline fn relation_of<n>(rows: [[Lanes; n]; n]) -> [Lanes; n] {
  var weights = zero_row<n>()
  if n == 2 {
    (weights[0], weights[1]) = (-rows[1][0], rows[0][0])
  } else if n == 3 {
    for k in 0..3 {
      (i, j) = ((k + 1) % 3, (k + 2) % 3)
      weights[k] = (rows[i][0] * rows[j][1]).minus_product(rows[i][1], rows[j][0])
    }
  } else {
    solve(rows, edit weights)
  }

  weights
}

inline fn solve<n>(rows: [[Lanes; n]; n], edit weights: [Lanes; n]) {
  var model = Model<n> { mu: zero_matrix<n>(), squared_heights: zero_row<n>() }
  model.picture(rows, n - 1)

  weights[n - 1] = all_lanes(1.0)
  for j in reverse 0..n - 1 {
    var weight = -model.mu[n - 1][j]
    for k in j + 1..n - 1 { weight = weight.minus_product(weights[k], model.mu[k][j]) }
    weights[j] = weight
  }
}
