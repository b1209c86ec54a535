part of cutoff

proof fn short_misses(too_short: F64, bracket: Bracket, bound: Root, length: Length) {
  require bound.is_valid(), bound.degree == 1, length.can_be_below(too_short)
  require grains(too_short) * parts * (bound.below * fineness)
    <= bound.above * grains_in_one() * (parts - 1) * bracket.low.value()
  claim length.misses(bracket, bound)

  most = ratio(length.value * fineness, bracket.low.value())
  below_through(
    length.value,
    grains_in_one() * (parts - 1),
    grains(too_short) * parts,
    bound.below * fineness,
    bound.above * bracket.low.value(),
  )
  merit.is_bracketed(length.value, bracket)
  roots.order_of_ratios(bound, most)
  roots.is_transitive(
    squared_merit(length.value, bracket.dimension, bracket.modulus.value()),
    most,
    bound,
  )
}

proof fn long_meets(long_enough: F64, bracket: Bracket, bound: Root, length: Length) {
  require bound.is_valid(), bound.degree == 1, length.can_be_above(long_enough)
  require grains(long_enough) * parts * (bound.below * fineness)
    >= bound.above * grains_in_one() * (parts + 1) * bracket.high.value()
  claim not length.misses(bracket, bound)

  least = ratio(length.value * fineness, bracket.high.value())
  roots.fractions_chain(
    bound.above * bracket.high.value(),
    bound.below * fineness,
    grains(long_enough) * parts,
    grains_in_one() * (parts + 1),
    length.value,
    1,
  )
  merit.is_bracketed(length.value, bracket)
  roots.order_of_ratios(bound, least)
  roots.is_transitive(
    bound,
    least,
    squared_merit(length.value, bracket.dimension, bracket.modulus.value()),
  )
}

// If a < c / b and c / b <= e / d, then a < e / d.
proof fn below_through(a: Int, b: Int, c: Int, d: Int, e: Int) {
  require b > 0, d > 0, a * b < c, c * d <= e * b
  claim a * d < e
}
