# Notes

## Open questions
- SPEC.md doesn't say how quality is measured. We use the usual normalized figure of merit, since
  it's the only common one that can be compared across dimensions (README.md has the formula).
- A generator with no increment and a power-of-two modulus is usually graded with a quarter of its
  modulus. SPEC.md doesn't mention this, so we test exactly the modulus that's given.

## Rules that must always hold
1. Every vector that I'm shown is nonzero, satisfies its congruence exactly, and has the squared
   length that's printed beside it.
2. No vector is shorter than the one that I'm shown, however large the modulus is.
3. A multiplier that meets my threshold is never rejected, even if it meets it exactly.
4. A multiplier that misses my threshold in any tested dimension is never ranked.
5. A multiplier is never ranked above one whose worst dimension is better.
6. Every multiplier that I supply is ranked or counted as rejected. If one can't be read, I get an
   error and no ranking.
