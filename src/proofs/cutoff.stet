part of cutoff

proof fn short_misses(too_short: F64, bracket: Bracket, threshold: Root, length: Length) {
  require threshold.is_valid(), threshold.degree == 1, length.can_be_below(too_short)
  require grains(too_short) * parts * (threshold.below * fineness)
    <= threshold.above * grains_in_one() * (parts - 1) * bracket.low.value()
  claim length.misses(bracket, threshold)

  most = ratio(length.value * fineness, bracket.low.value())
  below_through(
    length.value,
    grains_in_one() * (parts - 1),
    grains(too_short) * parts,
    threshold.below * fineness,
    threshold.above * bracket.low.value(),
  )
  merit.is_bracketed(length.value, bracket)
  roots.order_of_ratios(threshold, most)
  roots.is_transitive(
    squared_merit(length.value, bracket.dimension, bracket.modulus.value()),
    most,
    threshold,
  )
}

proof fn long_meets(long_enough: F64, bracket: Bracket, threshold: Root, length: Length) {
  require threshold.is_valid(), threshold.degree == 1, length.can_be_above(long_enough)
  require grains(long_enough) * parts * (threshold.below * fineness)
    >= threshold.above * grains_in_one() * (parts + 1) * bracket.high.value()
  claim not length.misses(bracket, threshold)

  least = ratio(length.value * fineness, bracket.high.value())
  roots.fractions_chain(
    threshold.above * bracket.high.value(),
    threshold.below * fineness,
    grains(long_enough) * parts,
    grains_in_one() * (parts + 1),
    length.value,
    1,
  )
  merit.is_bracketed(length.value, bracket)
  roots.order_of_ratios(threshold, least)
  roots.is_transitive(
    threshold,
    least,
    squared_merit(length.value, bracket.dimension, bracket.modulus.value()),
  )
}

// If a < c / b and c / b <= e / d, then a < e / d.
proof fn below_through(a: Int, b: Int, c: Int, d: Int, e: Int) {
  require b > 0, d > 0, a * b < c, c * d <= e * b
  claim a * d < e
}

proof fn shorter_misses(length: Length, short: Int, bracket: Bracket, least: Root) {
  require 0 <= length.value <= short, least.is_valid(), least.above > 0
  require short == 0 or Length { value: short }.misses(bracket, least)
  claim length.misses(bracket, least)

  merit.longer_is_as_good(length.value, short, bracket.dimension, bracket.modulus.value(), least)
}
