# spectral

Grades multipliers for congruential random generators, `x -> a x + c (mod m)`, by the spectral test.
It finds exact shortest lattice vectors in dimensions 2 to 8, for a modulus of any size, and ranks
the multipliers by their worst dimension.

    stet build -o tmp/spectral

```
$ tmp/spectral --modulus 2^31-1 --threshold 0.4 --dimensions 3 16807 69621 48271
modulus 2147483647, dimensions up to 3, threshold 0.4
3 candidates: 2 accepted, 1 rejected
  1 rejected in dimension 2

1. 48271 (0xbc8f): merit 0.826878, worst in dimension 3
  dim     merit       gap  squared length  shortest vector
    2  0.895998  2^-15.45      1990735345  (3399, 44488)
    3  0.826878  2^-10.23         1433881  (451, 948, 576)

2. 69621 (0x10ff5): merit 0.783629, worst in dimension 2
  dim     merit       gap  squared length  shortest vector
    2  0.783629  2^-15.25      1522719629  (23902, 30845)
    3  0.920460  2^-10.38         1776803  (633, -1045, 533)
```

With no multipliers on the command line, it reads one from each line of standard input, where `#`
begins a comment. This screens a million of them for a 128-bit generator:

    python3 -c 'import random
    for _ in range(10**6): print(random.getrandbits(125) * 8 + 5)' | tmp/spectral -m 2^128 -t 0.7 --top 3

| Option | Meaning |
|-|-|
| `-m`, `--modulus M` | At least 2. Numbers can be written like `65539`, `0x10003`, `2^128` or `2^31-1`. |
| `-t`, `--threshold MERIT` | Abandon a candidate at the first dimension whose merit is below this. From 0, the default, to 1. |
| `-d`, `--dimensions N` | Test dimensions 2 to N. The default, and the most, is 8. |
| `--top N` | List only the best N. Each one that's listed takes about 3 KB of memory at 128 bits. |
| `--show-rejected` | List each rejected candidate, with the vector that rules it out. |

It exits with 0 if any candidate is accepted, 1 if none is, 2 for bad input and 3 if output is lost.

## Reading the report
In dimension t, the **shortest vector** is a shortest nonzero integer solution of
`x1 + a x2 + ... + a^(t-1) xt = 0 (mod m)`. Runs of t outputs, scaled to the unit cube, lie on planes
that are 1 / length apart, which is the **gap**. The **merit** is `length / (sqrt(gamma) m^(1/t))`,
where gamma is Hermite's constant, so 1 is the best that any lattice can do. Merits and gaps are
rounded for printing, but thresholds and places are decided exactly.

The test says nothing about a generator's period. If a generator has no increment, a modulus of 2^k
and a multiplier that's 5 modulo 8, it only visits a quarter of the values, so give 2^(k-2) as the
modulus.

## How it works
The basis is kept exactly, in 64-bit digits (src/basis.stet). Each round of reduction pictures it in
floats (src/model.stet), runs LLL on the picture, and applies the steps to the long integers at once
(src/reduction.stet). A search in floats then keeps every vector that's within a safe margin of the
shortest, and exact arithmetic chooses among them (src/search.stet).

| Modulus | Random candidates | Threshold | Time on 4 cores, with `--top 10` |
|-|-:|-|-:|
| 2^128 | 1,000,000 | 0.7 | 0.7 s |
| 2^128 | 1,000,000 | none | 6 s |
| 2^1024 | 20,000 | none | 0.6 s |
| 2^65536 | 8 | none | 0.2 s |

## What's proved, and what isn't
**Checked on every vector, by a check that's proved right:** the vector is nonzero, satisfies its
congruence, and has the squared length that's given with it. The program stops if one doesn't.

**Proved, of each candidate's verdict:**
- A rejected candidate has such a vector, in a dimension that was asked for, whose merit is strictly
  below the threshold. So early rejection can't remove one that would have met it, even if the
  search is wrong.
- An accepted candidate has such a vector for every dimension that was asked for, and none of those
  has a merit below the threshold.

**Only tested:**
- That each vector is the shortest, and so that an accepted candidate really meets the threshold.
  src/search.stet argues its rounding margin by hand. The tests compare it with brute force, with
  Knuth's published table, and with a plain version that uses no floats.
- That the reduction and the search always finish.
- Hermite's constants, the choice of the worst dimension, the order of the ranking and its counts.
- Reading the numbers and printing the report. test/reports.py checks printed reports in Python.
