# spectral

Grades multipliers for congruential random generators, `x -> a x + c (mod m)`, by the spectral test.
It finds exact shortest lattice vectors in dimensions 2 to 8, for a modulus of any size, and ranks
the multipliers by their worst dimension.

    stet build -o tmp/spectral

```
$ tmp/spectral --modulus 2^31-1 --threshold 0.4 --dimensions 3 16807 69621 48271
modulus 2147483647, dimensions up to 3, threshold 0.4
3 candidates: 2 accepted, 1 rejected
  1 rejected in dimension 2

1. 48271 (0xbc8f): merit 0.826878, worst in dimension 3
  dim     merit       gap  squared length  shortest vector
    2  0.895998  2^-15.45      1990735345  (3399, 44488)
    3  0.826878  2^-10.23         1433881  (451, 948, 576)

2. 69621 (0x10ff5): merit 0.783629, worst in dimension 2
  dim     merit       gap  squared length  shortest vector
    2  0.783629  2^-15.25      1522719629  (23902, 30845)
    3  0.920460  2^-10.38         1776803  (633, -1045, 533)
```

With no multipliers on the command line, it reads one from each line of standard input, where `#`
begins a comment. This screens a million of them for a 128-bit generator:

    python3 -c 'import random
    for _ in range(10**6): print(random.getrandbits(125) * 8 + 5)' | tmp/spectral -m 2^128 -t 0.7 --top 3

| Option | Meaning |
|-|-|
| `-m`, `--modulus M` | At least 2. Numbers can be written like `65539`, `0x10003`, `2^128` or `2^31-1`. |
| `-t`, `--threshold MERIT` | Abandon a candidate at the first dimension whose merit is below this. From 0, the default, to 1. |
| `-d`, `--dimensions N` | Test dimensions 2 to N. The default, and the most, is 8. |
| `--top N` | List only the best N. At 128 bits, each one that's listed takes about 50 bytes of memory, or 3 KB if it's graded exactly (see below). |
| `--show-rejected` | List each rejected candidate, with the vector that rules it out. |

It exits with 0 if any candidate is accepted, 1 if none is, 2 for bad input and 3 if output is lost.

## Reading the report
In dimension t, the **shortest vector** is a shortest nonzero integer solution of
`x1 + a x2 + ... + a^(t-1) xt = 0 (mod m)`. Runs of t outputs, scaled to the unit cube, lie on planes
that are 1 / length apart, which is the **gap**. The **merit** is `length / (sqrt(gamma) m^(1/t))`,
where gamma is Hermite's constant, so 1 is the best that any lattice can do. Merits and gaps are
rounded for printing, but thresholds and places are decided exactly.

The test says nothing about a generator's period. If a generator has no increment, a modulus of 2^k
and a multiplier that's 5 modulo 8, it only visits a quarter of the values, so give 2^(k-2) as the
modulus.

## How it works
**Exact grading** takes one candidate at a time. The basis is kept exactly, in 64-bit digits
(src/basis.stet). Each round of reduction pictures it in floats (src/model.stet), runs LLL on the
picture, and applies the steps to the long integers at once (src/reduction.stet). A search in floats
then keeps every vector that's within a safe margin of the shortest, and exact arithmetic chooses
among them (src/search.stet).

**The sieve** goes first, for a modulus up to 2^256. It takes eight candidates side by side in
vector registers, with their bases held exactly in floats of 26-bit digits (src/batch.stet), and
moves the survivors of each dimension up to the next (src/cascade.stet). It gives a verdict only
where the reduced basis passes a test of its shape and the merit is clear of the threshold by more
than any rounding (src/batch_search.stet). The rest are graded exactly, and so are those whose
places are too close to call (src/standings.stet). With `--top` and no threshold, it drops a
candidate as soon as it can't make the list. It keeps no vectors, so those that are listed are found
again: by exact grading for a list of under 192, and otherwise mostly in lanes (src/finder.stet).

There's no sieve with `--show-rejected`, or for under 12 lines of input, or under 352 operands.

| Modulus | Random candidates | Threshold | Listed | Time on 4 cores | Memory |
|-|-:|-|-|-:|-:|
| 2^64 | 10,000,000 | 0.7 | top 10 | 0.13 s | 7 MB |
| 2^128 | 10,000,000 | 0.7 | top 10 | 0.21 s | 8 MB |
| 2^128 | 1,000,000 | 0.5 | all 192,725 | 0.22 s | 17 MB |
| 2^127-1 | 1,000,000 | none | top 10 | 0.03 s | 8 MB |
| 2^256 | 2,000,000 | 0.7 | top 10 | 0.08 s | 9 MB |
| 2^1024 | 20,000 | none | top 10 | 0.6 s | 7 MB |
| 2^65536 | 8 | none | all | 0.2 s | 13 MB |

These are with AVX-512, and with a file as standard input. The first five take about 2.7 times as
long with only AVX2. Through a pipe, ten million at 2^128 take 0.3 s.

src/main.counts has branch counts that save about 3%. After changing the code, make it again with
`stet build --profile -- COMMAND`, where the command runs tmp/main on loads like all of these.

## What's proved, and what isn't
The proofs cover exact grading. **In a large screening, nearly every verdict comes from the sieve,
which is only tested.** `--show-rejected` has every candidate graded exactly.

**Checked on every vector that's printed:** it's nonzero and satisfies its congruence. The program
stops if one doesn't. For a vector from exact grading, the check is proved right, and covers its
squared length too. For one that was found in lanes, the check and the squared length are only
tested.

**Proved, of the verdict on each candidate that's graded exactly:**
- A rejected candidate has such a vector, in a dimension that was asked for, whose merit is strictly
  below the threshold. So early rejection can't remove one that would have met it, even if the
  search is wrong.
- An accepted candidate has such a vector for every dimension that was asked for, and none of those
  has a merit below the threshold.

**Only tested:**
- The sieve's verdicts, and its dropping of candidates that can't make the top. src/batch.stet and
  src/batch_search.stet argue its exactness and its rounding margin by hand. The tests compare it
  with exact grading, on random, lopsided and tied candidates.
- That each vector is the shortest, and so that an accepted candidate really meets the threshold.
  src/search.stet argues its rounding margin by hand. The tests compare it with brute force, with
  Knuth's published table, and with a plain version that uses no floats.
- That the reduction and the search always finish.
- Hermite's constants, the choice of the worst dimension, the order of the ranking and its counts.
- Reading the numbers and printing the report. test/reports.py checks printed reports in Python.
