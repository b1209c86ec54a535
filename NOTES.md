# Notes

## Open questions
- SPEC.md doesn't say how quality is measured. We use the usual normalized figure of merit, since
  it's the only common one that can be compared across dimensions (README.md has the formula).
- A generator with no increment and a power-of-two modulus is usually graded with a quarter of its
  modulus. SPEC.md doesn't mention this, so we test exactly the modulus that's given.
- Should every rejection be checked in whole numbers? We trust the sieve's floats, for speed, so a
  wrong rejection would go unnoticed. `--show-rejected` checks them all, but takes some tens of
  times as long.
- Should every listed vector be confirmed as the shortest? We confirm the first ten places, for a
  modulus up to 2^1024. More would add about half a millisecond for each place at 128 bits.
- Do large screenings of short multipliers matter, such as 64 bits for a 128-bit modulus? We grade
  many of those exactly, which takes 10 to 200 times as long as the sieve (README.md has figures).

## Rules that must always hold
1. Every vector that I'm shown is nonzero, satisfies its congruence exactly, and has the squared
   length that's printed beside it.
2. No vector is shorter than the one that I'm shown, however large the modulus is.
3. A multiplier that meets my threshold is never rejected, even if it meets it exactly.
4. A multiplier that misses my threshold in any tested dimension is never ranked.
5. A multiplier is never ranked above one whose worst dimension is better.
6. Every multiplier that I supply is ranked or counted as rejected. If one can't be read, I get an
   error and no ranking.

## Other rules
- Equal merits are ranked with the smaller multiplier first. If two of a multiplier's dimensions tie
  for worst, the lower is named.
- A multiplier can be any whole number from 0 up. One that's at least the modulus is graded as its
  remainder would be, and printed unreduced. One that's supplied twice is listed twice.
- A multiplier that shares a factor with the modulus is ranked like any other, with a warning.
- A vector's first nonzero coordinate is positive. If several are equally short, one is shown.
- Rejected candidates are listed in the order that they were supplied, and `--top` doesn't limit them.
- If one of the program's own checks fails, it stops with 101, perhaps partway through the ranking.
- A line ends with LF or CR LF. A lone CR doesn't end one, and it's an error for a comment to go
  on after a CR, since that could hide multipliers.
- Supplying no multipliers at all is an error.
- In `2^K`, K has to be below 2^32.
- A closed output pipe ends the program quietly, with 141.
