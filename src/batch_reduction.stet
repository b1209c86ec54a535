// Reduces a batch of bases, with the same steps in every lane.
//
// A new dimension's rows are long, and lie almost in the plane where the last coordinate is 0. So
// some weighted sum of them is nearly 0, and a Euclidean algorithm on those weights shortens them
// all, at a third of what LLL would cost. It leaves them somewhat skewed, which LLL then mends.
//
// Nothing here has to be right. The batch keeps its rows in the lattice, and batch_search.stet
// tests whether they came out as a good basis.
import ./batch { Batch, Change, groups_in }
import ./batch_model { Model, relation_of }
import ./batch_search { max_defect }
import ./digits { places_for }
import ./lanes {
  Lanes, all_lanes, dot, if_less, rounder, sum_of_magnitudes, where_less, store, zero_matrix,
  zero_row, zeros,
}

type Relation<n> {
  weights: [Lanes; n],  // The rows, times these, add up to 0 in all but the last coordinate.
  least_pivot: Lanes,   // Dividing by a smaller weight would take the round too far.
}

// Each list has an item for each of a batch's groups.
pub type Reducer<n> {
  pub readonly changes: List<Change<n>>,  // Afterward, these have the reduced rows, rounded.
  relations: List<Relation<n>>,
  models: List<Model<n>>,
  modulus: List<F64>,  // Its digits.
  squared_modulus: F64,
  side: F64,  // The side of a cube whose volume is the modulus.
  max_rounds: Int,
}

pub fn Reducer.new<n>(modulus: [F64]) -> Reducer<n> {
  rounded = modulus.sum()
  matrix = zero_matrix<n>()
  bits = rounded.frexp().1
  Reducer<n> {
    changes: List.filled(groups_in<n>(), Change<n> { weights: matrix, rounded: matrix }),
    relations: List.filled(groups_in<n>(), Relation<n> {
      weights: matrix[0],
      least_pivot: zeros(),
    }),
    models: List.filled(groups_in<n>(), Model.new<n>()),
    modulus,
    squared_modulus: rounded * rounded,
    side: rounded.pow(1.0 / F64(n)),
    max_rounds: bits / (20 * n) + 3,
  }
}

// Above dimension 2, the candidates have to have moved up with reduced rows.
pub fn Reducer.reduce(edit self, edit batch: Batch<n>) {
  edit changes = @changes[..batch.group_count()]
  edit relations = @relations[..changes.size]
  begin(edit batch, edit changes, @modulus)

  // If a last round asks too much of some lane, its work is split between two more.
  var was_dropped = false
  for round in 1..=@max_rounds {
    growth = plan_round(edit changes, edit relations, @side)
    is_last = (growth < round_growth and not was_dropped) or round == @max_rounds
    if n == 2 and is_last {
      finish_pairs(edit changes)
    } else {
      divide(edit changes, edit relations, step_count(growth))
      if is_last { straighten(edit changes, edit @models[..changes.size]) }
    }

    was_dropped = not apply(edit batch, edit changes) and is_last
    if not is_last or was_dropped { continue }

    // Many rounds can skew a basis by more than floats can mend at once.
    if n == 2 or round <= 2 or not is_any_skewed(changes, @squared_modulus) { return }
  }
}

// Gives the batch its first basis. A link is shortened by the other rows, a digit at a time.
simd fn begin<n>(edit batch: Batch<n>, edit changes: [Change<n>], modulus: [F64]) {
  if n == 2 {
    batch.start(modulus, edit changes)
  } else {
    batch.start_links(edit changes)
    var offset = batch.link_size
    while offset > 0 {
      var largest = zeros()
      for edit change in changes {
        relation = relation_of(change.rounded)
        scale = if n == 3 { all_lanes(1.0) / relation[n - 1] } else { all_lanes(1.0) }
        var weights = zero_row<n - 1>()
        for row in 0..n - 1 {
          weights[row] = relation[row] * scale
          change.weights[n - 1][row] = weights[row]
        }

        largest = largest.or_higher(sum_of_magnitudes(weights))
      }

      // The offset always goes down, so that a lane that's stuck can't hold up the others.
      offset = min(places_for(largest * (1.0 / 3.0)), offset) - 1
      batch.add_to_links(offset, edit changes)
    }

    batch.append_links(edit changes)
  }
}

// A round makes the last coordinates at most this many times larger, which nearly always keeps its
// weights below digits.max_weight.
const round_growth = (1.0).ldexp(26)

// Finds each lane's relation. Returns the most by which any lane's last coordinates have to grow,
// to be as large as the others will then be.
simd fn plan_round<n>(edit changes: [Change<n>], edit relations: [Relation<n>], side: F64) -> F64 {
  var growth = all_lanes(1.0)
  for group, edit change in changes {
    weights = relation_of(change.rounded)

    // This sum never changes, so the last coordinates grow as the weights shrink.
    var sum = zeros()
    for row in 0..n {
      sum = sum.plus_product(weights[row], change.rounded[row][n - 1])
    }

    (total, final) = (sum_of_magnitudes(weights), sum.abs() * (1.0 / side))
    growth = growth.or_higher(total / final)
    edit relation = relations[group]
    store(edit relation.weights, weights)
    relation.least_pivot = final.or_higher(total * (1.0 / round_growth))
    for row in 0..n {
      for k in 0..n {
        change.weights[row][k] = all_lanes(if row == k { 1.0 } else { 0.0 })
      }
    }
  }

  growth.highest()
}

// A step gains about 2.5 bits. A lane that falls behind catches up in the next round, or in LLL.
fn step_count(growth: F64) -> Int {
  bits = growth.min_ignoring_nan(round_growth).frexp().1
  bits * 2 / 5 + 2
}

// The nearest-integer Jacobi-Perron algorithm, which in dimension 2 is Euclid's.
simd fn divide<n>(edit changes: [Change<n>], edit relations: [Relation<n>], steps: Int) {
  require changes.size == relations.size

  var left = steps
  loop {
    for pivot in 0..n {
      if left <= 0 { return }
      left -= 1
      for group, edit change in changes {
        divide_by(edit relations[group], edit change.weights, pivot)
      }
    }
  }
}

// Replaces the other weights by their remainders, and changes the pivot's row to keep the relation.
inline fn divide_by<n>(edit relation: Relation<n>, edit matrix: [[Lanes; n]; n], pivot: Int) {
  divisor = copy relation.weights[pivot]
  (least, size) = (copy relation.least_pivot, divisor.abs())
  inverse = if_less(least, size, all_lanes(1.0) / divisor, zeros())
  var quotients = zero_row<n>()
  for k in 0..n {
    if k != pivot {
      weight = copy relation.weights[k]
      quotients[k] = if n == 2 {
        if_less(least, size, (weight / divisor).rounded(), zeros())
      } else {
        all_lanes(rounder).plus_product(weight, inverse) - all_lanes(rounder)
      }

      relation.weights[k] = weight.minus_product(quotients[k], divisor)
    }
  }

  var row = zero_row<n>()
  store(edit row, matrix[pivot])
  for k in 0..n {
    if k != pivot {
      for column in 0..n {
        row[column] = row[column].plus_product(quotients[k], matrix[k][column])
      }
    }
  }

  store(edit matrix[pivot], row)
}

// Gauss's algorithm takes the place of both of the others in the last round of dimension 2. Only
// its last step or two can take a single row from the other.
simd fn finish_pairs<n>(edit changes: [Change<n>]) {
  for round in 0..max_sweeps {
    for pivot in 0..2 {
      var largest = zeros()
      for edit change in changes {
        largest = largest.or_higher(shorten_by(edit change, pivot).abs())
      }

      if round + pivot > 0 and where_less(all_lanes(1.0), largest) == 0 { return }
    }
  }
}

// Returns the multiple of the pivot's row that it took from the other.
inline fn shorten_by<n>(edit change: Change<n>, pivot: Int) -> Lanes {
  edit rows = change.rounded
  multiple = (dot(rows[0], rows[1], 2) / dot(rows[pivot], rows[pivot], 2)).rounded()
  for column in 0..2 {
    rows[1 - pivot][column] = rows[1 - pivot][column].minus_product(multiple, rows[pivot][column])
    edit weights = change.weights
    weights[1 - pivot][column] =
      weights[1 - pivot][column].minus_product(multiple, weights[pivot][column])
  }

  multiple
}

// Two rows are swapped if that takes a squared height below this much of what it was.
const swap_gain = 0.95

// Sweeps go on only while some swap does better than this.
const large_gain = 0.2

const max_sweeps = 24
const sweeps_per_cleanup = 8

// Adds the steps of LLL to the changes. Like reduction.stet, it sweeps over fixed pairs of rows.
simd fn straighten<n>(edit changes: [Change<n>], edit models: [Model<n>]) {
  require changes.size == models.size

  for group, change in changes {
    var rows = zero_matrix<n>()
    for row in 0..n {
      for k in 0..n {
        for column in 0..n {
          (weight, entry) = (change.weights[row][k], change.rounded[k][column])
          rows[row][column] = if k == 0 {
            weight * entry
          } else {
            rows[row][column].plus_product(weight, entry)
          }
        }
      }
    }

    models[group].picture(rows, n)
  }

  for sweep in 1..=max_sweeps {
    var gains: u64 = 0
    for pair in 0..n / 2 {
      for group, edit change in changes {
        gains |= reduce_pair(edit models[group], edit change.weights, 2 * pair + 1)
      }
    }

    for pair in 0..(n - 1) / 2 {
      for group, edit change in changes {
        gains |= reduce_pair(edit models[group], edit change.weights, 2 * pair + 2)
      }
    }

    if gains == 0 or sweep % sweeps_per_cleanup == 0 {
      for group, edit change in changes { shorten_all(edit models[group], edit change.weights) }
    }

    if gains == 0 { return }
  }
}

// Subtracts the nearest multiple of each earlier row from each row.
inline fn shorten_all<n>(edit model: Model<n>, edit matrix: [[Lanes; n]; n]) {
  for k in 1..n {
    var row = zero_row<n>(), mu = zero_row<n>()
    store(edit row, matrix[k])
    for j in 0..k { mu[j] = model.mu[k][j] }
    for j in reverse 0..k {
      multiple = mu[j].rounded()
      mu[j] -= multiple
      for column in 0..j {
        mu[column] = mu[column].minus_product(multiple, model.mu[j][column])
      }

      for column in 0..n {
        row[column] = row[column].minus_product(multiple, matrix[j][column])
      }
    }

    store(edit matrix[k], row)
    for j in 0..k { model.mu[k][j] = mu[j] }
  }
}

// Shortens row k by row k - 1, and swaps them if that gains enough. Returns a mask of the lanes
// where the gain was large.
inline fn reduce_pair<n>(edit model: Model<n>, edit matrix: [[Lanes; n]; n], k: Int) -> u64 {
  multiple = model.mu[k][k - 1].rounded()
  mu = model.mu[k][k - 1] - multiple
  (above, below) = (copy model.squared_heights[k - 1], copy model.squared_heights[k])
  if_swapped = below.plus_product(mu * mu, above)
  bar = above * swap_gain
  ratio = above / if_swapped
  new_mu = mu * ratio
  model.squared_heights[k - 1] = if_less(if_swapped, bar, if_swapped, above)
  model.squared_heights[k] = if_less(if_swapped, bar, below * ratio, below)
  model.mu[k][k - 1] = if_less(if_swapped, bar, new_mu, mu)
  for column in 0..n {
    first = copy matrix[k - 1][column]
    second = matrix[k][column].minus_product(multiple, first)
    matrix[k - 1][column] = if_less(if_swapped, bar, second, first)
    matrix[k][column] = if_less(if_swapped, bar, first, second)
  }

  for column in 0..k - 1 {
    first = copy model.mu[k - 1][column]
    second = model.mu[k][column].minus_product(multiple, first)
    model.mu[k - 1][column] = if_less(if_swapped, bar, second, first)
    model.mu[k][column] = if_less(if_swapped, bar, first, second)
  }

  // The two perpendicular parts turn in their plane, which changes two columns of mu.
  for row in k + 1..n {
    (first, second) = (copy model.mu[row][k - 1], copy model.mu[row][k])
    turned = first.minus_product(mu, second)
    model.mu[row][k - 1] = if_less(if_swapped, bar, second.plus_product(new_mu, turned), first)
    model.mu[row][k] = if_less(if_swapped, bar, turned, second)
  }

  where_less(if_swapped, above * large_gain)
}

simd fn is_any_skewed<n>(changes: [Change<n>], squared_modulus: F64) -> Bool {
  var largest = zeros()
  for change in changes {
    var product = all_lanes(1.0)
    for row in 0..n { product *= dot(change.rounded[row], change.rounded[row], n) }
    largest = largest.or_higher(product)
  }

  where_less(all_lanes(max_defect * squared_modulus), largest) != 0
}

simd fn apply<n>(edit batch: Batch<n>, edit changes: [Change<n>]) -> Bool {
  batch.transform(edit changes)
}
