# Notes

## Open questions
None.

## Rules that must always hold
With `--generator`, vectors and merits go by the graded modulus.

1. Every vector that I'm shown is nonzero, satisfies its congruence exactly, and has the squared
   length that's printed beside it.
2. No vector is shorter than the one that I'm shown, however large the modulus is.
3. A multiplier that isn't unfit is accepted if it meets my threshold in every tested dimension,
   even if it meets it exactly, and otherwise it's never ranked. With `--as-good-as A`, the
   threshold is A's exact merit, and not the rounded one that's printed. It doesn't depend on which
   candidates I supply, or on their order.
4. A multiplier is never ranked above one whose worst dimension is better.
5. Every multiplier that I supply is counted exactly once, as accepted or rejected. If one can't be
   read, I get an error and no ranking.
6. With `--generator`, every ranked multiplier really gives the period that the report states. An
   unfit one is rejected as unfit whatever its merit, and never affects which others `--top` lists.
7. No multiplier stalls a run, whatever its shape. For a modulus up to 2^1024, each is graded in
   well under a second, and none is refused or skipped to save time.

## Other rules
- A multiplier can be any whole number from 0 up. One that's at least the modulus is graded and
  tested for fitness as its remainder would be, and printed unreduced. So a multiple of a prime M
  has a period of 1.
- A multiplier that's supplied twice is listed twice.
- Without `--generator`, a ranked multiplier that shares a factor with the modulus has a warning in
  its entry. With it, such a multiplier is unfit.
- An empty item in `--factors` is bad input.
- Bad input to `--generator`, `--factors` or `--as-good-as` is reported before any multiplier is
  read.
- A vector's first nonzero coordinate is positive. If several are equally short, one is shown.
- Rejected candidates are listed in the order that they were supplied, and `--top` doesn't limit them.
- If one of the program's own checks fails, it stops with 101, perhaps partway through the ranking.
- A line ends with LF or CR LF. A lone CR doesn't end one, and it's an error for a comment to go
  on after a CR, since that could hide multipliers.
- Supplying no multipliers at all is an error.
- In `2^K`, K has to be below 2^32.
- A closed output pipe ends the program quietly, with 141.
