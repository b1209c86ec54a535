part of cutoff

proof fn short_misses(cutoff: Cutoff, measured: F64, length: Length) {
  require 0.0 < measured < cutoff.too_short, length.is_at_most_about(measured)
  claim cutoff.is_missed_by(length)

  (bracket, threshold) = (cutoff.bracket, cutoff.squared_threshold.value())
  most = ratio(length.value * fineness, bracket.low.value())
  floats.keeps_order(measured, cutoff.too_short)
  below_through(
    length.value,
    grains_in_one() * (parts - 1),
    grains(cutoff.too_short) * parts,
    threshold.below * fineness,
    threshold.above * bracket.low.value(),
  )
  merit.is_bracketed(length.value, bracket)
  roots.order_of_ratios(threshold, most)
  roots.is_transitive(
    squared_merit(length.value, bracket.dimension, bracket.modulus.value()),
    most,
    threshold,
  )
}

proof fn long_meets(cutoff: Cutoff, measured: F64, length: Length) {
  require cutoff.long_enough < measured, length.is_at_least_about(measured)
  claim not cutoff.is_missed_by(length)

  (bracket, threshold) = (cutoff.bracket, cutoff.squared_threshold.value())
  least = ratio(length.value * fineness, bracket.high.value())
  floats.keeps_order(cutoff.long_enough, measured)
  roots.fractions_chain(
    threshold.above * bracket.high.value(),
    threshold.below * fineness,
    grains(cutoff.long_enough) * parts,
    grains_in_one() * (parts + 1),
    length.value,
    1,
  )
  merit.is_bracketed(length.value, bracket)
  roots.order_of_ratios(threshold, least)
  roots.is_transitive(
    threshold,
    least,
    squared_merit(length.value, bracket.dimension, bracket.modulus.value()),
  )
}

// If a < c / b and c / b <= e / d, then a < e / d.
proof fn below_through(a: Int, b: Int, c: Int, d: Int, e: Int) {
  require b > 0, d > 0, a * b < c, c * d <= e * b
  claim a * d < e
}
