# spectral

Grades multipliers for congruential random generators, `x -> a x + c (mod m)`, by the spectral test.
It finds exact shortest lattice vectors in dimensions 2 to 8, for a modulus of any size, and ranks
the multipliers by their worst dimension.

    stet build -o tmp/spectral

```
$ tmp/spectral --modulus 2^31-1 --threshold 0.4 --dimensions 3 16807 69621 48271
modulus 2147483647, dimensions up to 3, threshold 0.4
3 candidates: 2 accepted, 1 rejected
  1 rejected in dimension 2

1. 48271 (0xbc8f): merit 0.826878, worst in dimension 3
  dim     merit       gap  squared length  shortest vector
    2  0.895998  2^-15.45      1990735345  (3399, 44488)
    3  0.826878  2^-10.23         1433881  (451, 948, 576)

2. 69621 (0x10ff5): merit 0.783629, worst in dimension 2
  dim     merit       gap  squared length  shortest vector
    2  0.783629  2^-15.25      1522719629  (23902, 30845)
    3  0.920460  2^-10.38         1776803  (633, -1045, 533)
```

With no multipliers on the command line, it reads one from each line of standard input, where `#`
begins a comment. This screens a million of them for a 128-bit generator:

    python3 -c 'import random
    for _ in range(10**6): print(random.getrandbits(125) * 8 + 5)' | tmp/spectral -m 2^128 -t 0.7 --top 3

| Option | Meaning |
|-|-|
| `-m`, `--modulus M` | At least 2. Numbers can be written like `65539`, `0x10003`, `2^128` or `2^31-1`. |
| `--generator KIND` | `lcg` or `mcg`. Reject multipliers that are unfit for this kind, and grade the rest on its own lattice (see below). |
| `--factors P,Q` | Any primes of M-1, for `mcg` with a prime modulus. They're only needed if it asks for them. |
| `-t`, `--threshold MERIT` | Abandon a candidate at the first dimension whose merit is below this. From 0, the default, to 1. |
| `--as-good-as A` | Use the merit of the multiplier A as the threshold (see below). It can't be given with `--threshold`. |
| `-d`, `--dimensions N` | Test dimensions 2 to N. The default, and the most, is 8. |
| `--top N` | List only the best N. At 128 bits, each one that's listed takes about 50 bytes of memory, or 3 KB if it's graded exactly (see below). |
| `--show-rejected` | List each rejected candidate, with the vector or the reason that rules it out. It holds every rejection in memory, even with `--top`: about 280 bytes each at 128 bits. |

If an option other than `--factors` is given twice, the last value counts.

It exits with 0 if any candidate is accepted, 1 if none is, 2 for bad input and 3 if output is lost.

## Reading the report
In dimension t, the **shortest vector** is a shortest nonzero integer solution of
`x1 + a x2 + ... + a^(t-1) xt = 0 (mod m)`. Runs of t outputs, scaled to the unit cube, lie on planes
that are 1 / length apart, which is the **gap**. The **merit** is `length / (sqrt(gamma) m^(1/t))`,
where gamma is Hermite's constant, so 1 is the best that any lattice can do. Merits and gaps are
rounded for printing, but thresholds and places are decided exactly.

## Comparing with the multiplier that you ship
`--as-good-as A` makes the threshold the merit of A's worst tested dimension, under this run's
modulus, `--dimensions` and `--generator`. It's bad input if A is unfit for that generator. A may be
above the modulus, and is only counted or listed if you supply it as a candidate too. With no
`--generator`, an A that shares a factor with the modulus still sets the threshold, and the report's
second line warns of it.

```
$ tmp/spectral -m 2^31-1 -d 3 --as-good-as 69621 16807 48271
modulus 2147483647, dimensions up to 3, threshold 0.783629 (merit of 69621)
2 candidates: 1 accepted, 1 rejected
  1 rejected in dimension 2

1. 48271 (0xbc8f): merit 0.826878, worst in dimension 3
  dim     merit       gap  squared length  shortest vector
    2  0.895998  2^-15.45      1990735345  (3399, 44488)
    3  0.826878  2^-10.23         1433881  (451, 948, 576)
```

The threshold is A's exact merit, so a candidate that ties with A is accepted. Copying the printed
figure into `--threshold` can give another answer: `-t 0.783629` rejects 69621 itself.

## Grading for your kind of generator
The spectral test says nothing about a generator's period, so a top-ranked multiplier can be
unusable. `--generator` rejects those that are **unfit**, whatever their merit.

| Kind | Modulus M | Fit multiplier a | Period | Graded modulo |
|-|-|-|-|-|
| `lcg`: an increment coprime to M | any | every prime of M divides a-1, and so does 4 if it divides M | M | M |
| `mcg`: no increment, odd seed | a power of two, from 8 | 5 modulo 8 | M/4 | M/4 |
| `mcg`: no increment, nonzero seed | an odd prime | its powers reach every nonzero remainder | M-1 | M |

Any other modulus with `mcg` is bad input. At a power of two, multipliers that are 3 modulo 8 have
the period too, but are unfit because their points aren't one lattice. Vectors, merits, the
threshold and the order all use the graded modulus, which is the m of this page's formulas.

```
$ tmp/spectral -m 2^31-1 --generator mcg -d 2 --show-rejected 48271 1513477735
modulus 2147483647, dimensions up to 2, threshold 0
generator mcg, period 2147483646, graded modulo 2147483647
2 candidates: 1 accepted, 1 rejected
  1 rejected as unfit

1. 48271 (0xbc8f): merit 0.895998, worst in dimension 2
  dim     merit       gap  squared length  shortest vector
    2  0.895998  2^-15.45      1990735345  (3399, 44488)

rejected 1513477735 (0x5a35d667) as unfit: its period is 3
```

**A prime modulus** needs the primes of M-1. `--factors` supplies any of them, in any order, and
repeats are harmless. The program finds the rest if all but the largest of them are below 2^32.
Otherwise it may give up, and print the number that it couldn't factor. That takes about 2 s at
1,024 bits, and 23 s at 4,423. The search is Pollard's rho (src/factoring.stet), which is allowed so
many steps that a random walk would miss a prime below 2^32 with a chance of under e^-128. A miss
would only make it ask for `--factors`.

For a modulus above 2^1024, it first says on standard error that the search may take minutes, and
that `--factors` can shorten it. There's a search, and so that line, only if M-1 has two or more
different primes above 4096 that you haven't supplied. The prime tests come before it, and take
about 15 s at 2^19937-1.

**Primality isn't proved.** The modulus and the primes of M-1 have to pass the Baillie-PSW test
(src/primes.stet). No composite below 2^64 passes it, and none of any size is known to.

## How it works
**Fitness** is decided first (src/generator.stet), so an unfit candidate is never graded. At a power
of two it only takes a multiplier's lowest bits. Any other modulus takes modular powers.

**Exact grading** takes one candidate at a time. The basis is kept exactly, in 64-bit digits
(src/basis.stet). Each round of reduction pictures it in floats (src/model.stet), runs LLL on the
picture, and applies the steps to the long integers at once (src/reduction.stet). A search in floats
then keeps every vector that's within a safe margin of the shortest, and exact arithmetic chooses
among them (src/search.stet).

**The sieve** goes first, for a modulus up to 2^256. It takes eight candidates side by side in
vector registers, with their bases held exactly in floats of 26-bit digits (src/batch.stet), and
moves the survivors of each dimension up to the next (src/cascade.stet). It gives a verdict only
where the reduced basis passes a test of its shape and the merit is clear of the threshold by more
than any rounding (src/batch_search.stet). The rest are graded exactly, and so are those whose
places are too close to call (src/standings.stet). With `--top` and no threshold, it drops a
candidate as soon as it can't make the list. It keeps no vectors, so those that are listed are found
again: by exact grading for a list of under 192, and otherwise mostly in lanes (src/finder.stet).

**The first ten places are confirmed** before they're printed, for a modulus up to 2^1024. A second
search, with no floats, checks that none of their lattices has a shorter vector (src/shortest.stet).
That takes about half a millisecond for each place at 128 bits, and 3 ms at 1,024. The multiplier
that `--as-good-as` names is confirmed in the same way, before any candidate is read.

There's no sieve with `--show-rejected`, or for under 12 lines of input, or under 352 operands.

| Modulus | Random candidates | Threshold | Listed | Time on 4 cores | Memory |
|-|-:|-|-|-:|-:|
| 2^64 | 10,000,000 | 0.7 | top 10 | 0.13 s | 7 MB |
| 2^128 | 10,000,000 | 0.7 | top 10 | 0.21 s | 8 MB |
| 2^128 | 1,000,000 | 0.5 | all 192,725 | 0.24 s | 19 MB |
| 2^127-1 | 1,000,000 | none | top 10 | 0.03 s | 8 MB |
| 2^256 | 2,000,000 | 0.7 | top 10 | 0.08 s | 9 MB |
| 2^1024 | 20,000 | none | top 10 | 0.6 s | 7 MB |
| 2^65536 | 8 | none | all | 0.2 s | 13 MB |
| 2^128, `mcg` | 10,000,000, all fit | 0.7 | top 10 | 0.21 s | 9 MB |
| 2^127-1, `mcg` | 1,000,000 | none | top 10 | 1.3 s | 8 MB |

These are with AVX-512, and with a file as standard input. The first five take about 2.7 times as
long with only AVX2. Through a pipe, ten million at 2^128 take 0.3 s.

They're for multipliers about as long as the modulus. Much shorter or longer ones often have to be
graded exactly. At 2^128, a million of 64 or 65 bits take 0.2 to 0.6 s with a threshold of 0.7, up
to 6 s with none, and 2.7 GB if they're all listed.

`--as-good-as` takes about as long as a similar `--threshold`. Candidates that tie with A are graded
exactly, which can add a sixth at 2^32, and more at a smaller modulus, where ties are commoner.

src/main.counts has branch counts that save about 3%. After changing the code, make it again with
`stet build --profile -- COMMAND`, where the command runs tmp/main on loads like all of these.

## What's proved, and what isn't
The rules are numbered as in NOTES.md. Where one is *checked*, the program tests it on every run,
and stops if it fails. No proof says that the program finishes, or that it never stops in that way.

**The main gap:** in a large screening, nearly every rejection comes from the sieve, and **it's only
tested that the sieve never rejects a good multiplier.** `--show-rejected` turns the sieve off, so
that every fit candidate is graded exactly.

**The proofs stop at the numbers.** Reading the options and the multipliers is only tested. So is
printing the report, with each entry in its place, and the warnings and the notice of a search.
test/reports.py checks printed reports in Python.

The claims take Hermite's constants as given. A test compares them with the densest lattices.

### Every vector (rule 1)
**Checked, by code that's proved right:** every vector that's printed is nonzero and satisfies its
congruence. Its squared length is **proved** to be the sum of its coordinates' squares. That goes
for vectors from exact grading (src/lattice.stet), and for those of a long list, which are found
eight at a time in *lanes* (src/evidence.stet).

Putting a multiplier in its lane, and choosing the lane to print, are only tested.

### Shortest vectors (rule 2)
**Checked, by code that's proved right:** in the first ten places, for a modulus up to 2^1024, no
vector is shorter than the one that's shown. So those multipliers really meet the threshold in every
dimension that's tested (rule 3).

For later places, larger moduli and rejected candidates, it's **only tested**, and rests on rounding
margins that src/search.stet and src/batch_search.stet argue by hand. The tests measure the errors
that those arguments bound, and try near ties and skewed bases. They compare the answers with the
proved check, brute force, Knuth's published table and a plain version that uses no floats.

### The threshold (rule 3)
**Proved, of `--as-good-as A`:** the threshold is exactly the least merit of the vectors that are
found for A, one in each dimension that's tested. For a modulus up to 2^1024, it's **checked, by
code that's proved right,** that A has no worse vector. Above that, the threshold is only as sure as
rule 2. It's only tested that the command passes on the right A, modulus and dimensions, and refuses
an A that's unfit.

What follows holds for both `--threshold` and `--as-good-as`.

**Proved, of each candidate that's graded exactly:**
- If it's rejected, it has a vector, in a dimension that was asked for, whose merit is strictly
  below the threshold. So it's never rejected wrongly, even if the search for its vectors is wrong.
- If it's accepted, it has a vector for every dimension that was asked for, and none of those has a
  merit below the threshold. That it has no shorter ones is only as sure as rule 2.

**Proved, of the sieve:** just the step that compares a measured squared length with the threshold
(src/cutoff.stet). If the measurement is right to within one part in 2^32, a length that's called
too short misses the threshold, and one that's called long enough meets it. With `--top` and no
threshold, the same goes for the *floor*, the merit below which a candidate can no longer make the
list. The margins that this needs are checked whenever a sieve is set up.

**Only tested:** the rest of the sieve. That is, that it measures vectors that satisfy their
congruences, measures them that accurately, uses each dimension's own cutoff, and passes a candidate
only on its shortest vectors. The prover can't follow exact arithmetic in floats, so src/batch.stet
argues that by hand. The tests check the sieve's bases against long integers, and compare its
verdicts with exact grading on random, lopsided and tied candidates. It's also only tested that each
verdict, from the sieve or from exact grading, goes to the right candidate and the right count.

### The order (rule 4)
**Proved:** merits are compared exactly. Exact grading names the dimension whose vector has the
least merit, or the lowest of several that tie. The merits here are those of the vectors that exact
grading finds, so the order is only as sure as rule 2.

Candidates are first sorted by rounded merits. **Proved, if the square of each is right to within
one part in 2^31,** with more leeway for a huge modulus (src/standings.stet):
- No candidate that's listed is outranked by one after it, or by one that was kept but not listed.
  Equal merits go to the smaller multiplier. The sort of those that are too close to call is
  checked.
- As it runs, `--top N` cuts the candidates that it has kept down to N. Each time, none that's left
  is below the new floor, or is outranked by one that's dropped. The proof doesn't cover a dropped
  repeat of one that's left.

**Only tested:** that rounded merits are that accurate, that no candidate or merit is lost or mixed
up as the cores' results are joined, that trimming never keeps one candidate twice, and that the floor
reaches the other cores. This means that **it's only tested that `--top N` lists the best N of the
whole input.** So is the worst dimension that's printed for an entry from lanes.

### The counts (rule 5)
**Proved, of multipliers on the command line:** the counts add up to the number that were supplied.

**Proved, of standard input:** only that each batch of up to 64 readable lines adds at least as many
candidates as it has multipliers, and no more than it has lines.

**Checked:** the sieve gives as many verdicts as it was given candidates, which both proofs rest on.
Enough candidates were kept to list all that were accepted, or as many as `--top` asks for.

**Only tested:** cutting the input into lines and batches, adding up the batches, that blank lines
and comments aren't counted, and the dimension that a rejection is counted in.

### Fitness and the period (rule 6)
**Proved, of the test of one multiplier** (src/generator.stet):
- For `lcg`, and for `mcg` at a power of two, it's fit exactly when the table of generators says so.
- For `mcg` at a prime, it's fit exactly when its period is M-1 (src/periods.stet), provided that M
  and the factors found for M-1 are prime. It's **checked** that those factors leave out no prime of
  M-1. **That each of them is prime is only tested,** and one that wasn't could let a short period
  through.

**Proved:** a generator's period and graded modulus are those in the table.

**Proved, of the code that takes multipliers one at a time,** which is used for the command line and
with `--show-rejected`: each is tested for fitness, and is counted as unfit exactly when it fails.
An unfit one can't reach the sieve, take a place in the list or raise the floor.

**Only tested:** that the same goes for most lines of a large input, which are taken 64 at a time.
So are the prime test, factoring, and the period that's printed for an unfit multiplier. That the
table's first two rows give their periods is a known theorem, which the tests try by running small
generators. test/generators.py checks whole reports against Python's arithmetic.

### No stalls (rule 7)
**Only tested.** test/stalls.py grades about 100,000 sparse, short and otherwise lopsided
multipliers and their inverses, at moduli up to 2^1024. Each batch of some hundreds has to take
under a second.
