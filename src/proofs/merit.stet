part of merit

proof fn is_valid_merit(squared_length: Int, t: Dimension, modulus: Int) {
  about squared_merit(squared_length, t, modulus)

  require squared_length >= 0, modulus > 0

  claim squared_merit(squared_length, t, modulus).is_valid()
}

// In one dimension, merits are in the order of their lengths.
pub proof fn longer_is_better(a: Int, b: Int, t: Dimension, modulus: Int) {
  require a >= 0, b >= 0, modulus > 0
  claim squared_merit(a, t, modulus).is_at_most(squared_merit(b, t, modulus)) == (a <= b)

  (first, second) = (squared_merit(a, t, modulus), squared_merit(b, t, modulus))
  roots.power_keeps_order(a, b, t)
  roots.power_keeps_order(first.above, second.above, t)
}

// A squared length over each end of a bracket is on that side of its squared merit.
pub proof fn is_bracketed(squared_length: Int, bracket: Bracket) {
  require squared_length >= 0

  spec merit = squared_merit(squared_length, bracket.dimension, bracket.modulus.value())
  claim ratio(squared_length * fineness, bracket.high.value()).is_at_most(merit)
  claim merit.is_at_most(ratio(squared_length * fineness, bracket.low.value()))

  t = bracket.dimension
  (low, high) = (bracket.low.value().power(t), bracket.high.value().power(t))
  (gamma_below, exact) = (hermite_power(t).1, fine_power(t, bracket.modulus.value()))
  roots.order_with_ratio(squared_length * fineness, bracket.low.value(), merit)
  roots.order_with_ratio(squared_length * fineness, bracket.high.value(), merit)
  power_of_product(squared_length, fineness, t)
  prove squared_length.power(t) * (low * gamma_below) <= squared_length.power(t) * exact
  prove squared_length.power(t) * (high * gamma_below) >= squared_length.power(t) * exact
}

proof fn order_by_brackets(a: Int, of_a: Bracket, b: Int, of_b: Bracket) {
  require a >= 0, b >= 0, of_a.modulus == of_b.modulus

  spec first = squared_merit(a, of_a.dimension, of_a.modulus.value())
  spec second = squared_merit(b, of_b.dimension, of_a.modulus.value())
  claim if a * of_b.high.value() < b * of_a.low.value() {
    first.is_below(second) and first.is_at_most(second)
  }

  (most, least) = (ratio(a * fineness, of_a.low.value()), ratio(b * fineness, of_b.high.value()))
  roots.order_of_ratios(least, most)
  is_bracketed(a, of_a)
  is_bracketed(b, of_b)
  roots.is_transitive(first, most, least)
  roots.is_transitive(first, least, second)
}

// The order of merits is the one that thresholds go by. So if one merit is at most another, the
// other reaches every threshold that it does.
pub proof fn thresholds_agree(
  squared_length: Int,
  t: Dimension,
  modulus: Int,
  threshold: Fraction,
) {
  require squared_length >= 0, modulus > 0

  spec (above, below) = (threshold.numerator.value(), threshold.denominator.value())
  claim reaches(squared_length, t, modulus, threshold)
    == ratio(above * above, below * below).is_at_most(squared_merit(squared_length, t, modulus))

  roots.same_power(above, 2 * t)
  roots.same_power(below, 2 * t)
  power_of_product(above, above, t)
  power_of_product(below, below, t)
  power_of_sum(above, t, t)
  power_of_sum(below, t, t)
  roots.order_with_ratio(above * above, below * below, squared_merit(squared_length, t, modulus))
}

pub proof fn longer_is_as_good(short: Int, long: Int, t: Dimension, modulus: Int, least: Root) {
  require 0 <= short <= long, modulus > 0, least.is_valid()
  claim if least.is_at_most(squared_merit(short, t, modulus)) {
    least.is_at_most(squared_merit(long, t, modulus))
  }

  longer_is_better(short, long, t, modulus)
  roots.is_transitive(least, squared_merit(short, t, modulus), squared_merit(long, t, modulus))
}
