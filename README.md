# spectral

This command helps you choose the multiplier `a` of a congruential random generator,
`x -> a x + c (mod m)`. It's for people who write or review random number libraries.

The successive outputs of such a generator lie on evenly spaced planes, and a poor multiplier leaves
wide gaps between them that can bias a simulation. You supply a modulus of any size and as many
candidates as you like. The program measures their gaps by the spectral test, in dimensions 2 to 8,
and ranks them by their worst dimension.

## Screening candidates
Build the program with `stet build -o tmp/spectral`. This example screens a million random odd
multipliers for a 64-bit generator that has an increment, and lists the best two.

```sh
python3 -c 'import random
random.seed(1)
for _ in range(10**6): print(random.getrandbits(64) | 1)' |
  tmp/spectral --modulus 2^64 --generator lcg --threshold 0.7 --top 2
```

It prints:

```
modulus 18446744073709551616, dimensions up to 8, threshold 0.7
generator lcg, period 18446744073709551616, graded modulo 18446744073709551616
1,000,000 candidates: 20 accepted, 999,980 rejected
  499,580 rejected as unfit
  270,799 rejected in dimension 2
  152,613 rejected in dimension 3
  57,164 rejected in dimension 4
  15,012 rejected in dimension 5
  3,803 rejected in dimension 6
  850 rejected in dimension 7
  159 rejected in dimension 8

1. 8629363717171762813 (0x77c1a89497aad67d): merit 0.724701, worst in dimension 8
  dim     merit       gap        squared length  shortest vector
    2  0.872823  2^-31.91  16227114229573648616  (521196670, -3994429654)
    3  0.817358  2^-21.21         5876437686814  (2016791, 1222467, -560862)
    4  0.803866  2^-15.94            3925020554  (41811, -37796, -27351, -496)
    5  0.725992  2^-12.64              40630226  (3334, -4183, 3316, -634, 787)
    6  0.788043  2^-10.69               2732642  (776, 734, -358, -1009, 548, 381)
    7  0.755307   2^-9.17                330234  (426, 148, -284, -198, 37, -21, 72)
    8  0.724701   2^-8.04                 68838  (145, 96, 137, 24, -22, 68, -112, -40)

2. 114826486366163365 (0x197f214baa951a5): merit 0.724439, worst in dimension 5
  dim     merit       gap        squared length  shortest vector
    2  0.745381  2^-31.68  11834384220857589530  (2882272853, 1878000911)
    3  0.787996  2^-21.16         5461826953856  (1803456, 1074712, 1026824)
    4  0.758749  2^-15.85            3496804800  (35908, -44956, 13652, 36)
    5  0.724439  2^-12.63              40456634  (2432, -541, -2483, 1882, 4954)
    6  0.758454  2^-10.64               2531288  (9, 925, 269, 1015, -320, 686)
    7  0.750418   2^-9.16                325972  (88, 147, -393, -101, -133, 274, 198)
    8  0.737651   2^-8.06                 71320  (86, 1, -40, 95, 92, 136, 137, -87)
```

The program reads one multiplier from each line of standard input, where `#` begins a comment. You
can put multipliers on the command line instead. Here half of them were **unfit**, because they
wouldn't give this kind of generator its full period. Nearly all of the rest were abandoned at the
first dimension whose merit was below 0.7.

Each row of an entry describes one dimension, t.
- The **shortest vector** is the evidence. It's a shortest nonzero integer solution of
  `x1 + a x2 + ... + a^(t-1) xt = 0 (mod m)`.
- The **gap** is 1 divided by that vector's length. Runs of t outputs, scaled to the unit cube, lie
  on planes that are this far apart.
- The **merit** goes from 0 to 1, which is the best that's possible. It's
  `length / (sqrt(gamma) m^(1/t))`, where gamma is Hermite's constant.

Merits and gaps are rounded for printing, but thresholds and places are decided exactly. Equal
merits are ranked with the smaller multiplier first, and if two dimensions tie for worst, the lower
is named.

## What you can trust
Something is *proved* if the compiler has shown that it holds for every input. It's *checked* if the
program tests it on every run, and stops if it fails. It's *only tested* if it has just been tried
on many examples.

- Every vector that's printed is **checked** to solve its congruence.
- In the first ten places, for a modulus up to 2^1024, each vector is **checked** to be the
  shortest, so the merits that come from it are true. For the rest, that's **only tested**.
- It's **proved** that exact merits are compared correctly, with each other and with the threshold.
- It's **proved** that the test of one multiplier's fitness follows the table of generators below.
  Its faster form for large inputs, and the prime test that it relies on, are **only tested**.
- It's **only tested** that `--top N` lists the best N of the whole input, that the input is read
  and the report is printed correctly, and that no multiplier stalls a run.

**The main gap is that a good multiplier could be missed.** In a large screening, nearly every
rejection comes from a fast first pass, and it's only tested that this never rejects a good
multiplier. `--show-rejected` turns that pass off, so that every fit candidate is graded exactly,
and it's proved that exact grading never rejects one wrongly.

The [last section](#whats-proved-rule-by-rule) has the full account.

## Options
| Option | Meaning |
|-|-|
| `-m`, `--modulus M` | The modulus is at least 2. Numbers can be written like `65539`, `0x10003`, `2^128` or `2^31-1`. |
| `--generator KIND` | Reject multipliers that are unfit for an `lcg` or an `mcg`, and grade the rest for that kind. |
| `--factors P,Q` | Supply primes of M-1, for an `mcg` with a prime modulus. They're only needed if the program asks. |
| `-t`, `--threshold MERIT` | Reject a candidate whose merit is below this in any dimension. It goes from 0, the default, to 1. |
| `--as-good-as A` | Use the merit of the multiplier A as the threshold. It can't be given with `--threshold`. |
| `-d`, `--dimensions N` | Test dimensions 2 to N. The default, and the most, is 8. |
| `--top N` | List only the best N. |
| `--show-rejected` | List each rejected candidate, with the vector or the reason that rules it out. |

If an option is given twice, the last value counts, except that every list of `--factors` does. The
exit code is 0 if any candidate is accepted, 1 if none is, 2 for bad input and 3 if output is lost.

### Kinds of generator
The spectral test says nothing about a generator's period, so without `--generator` a top-ranked
multiplier can be unusable. With it, unfit multipliers are rejected whatever their merit.

| Kind | Modulus M | Fit multiplier a | Period | Graded modulo |
|-|-|-|-|-|
| `lcg`: an increment coprime to M | any | every prime of M divides a-1, and so does 4 if it divides M | M | M |
| `mcg`: no increment, odd seed | a power of two, from 8 | 5 modulo 8 | M/4 | M/4 |
| `mcg`: no increment, nonzero seed | an odd prime | its powers reach every nonzero remainder | M-1 | M |

Any other modulus with `mcg` is bad input. At a power of two, multipliers that are 3 modulo 8 have
the period too, but are unfit because their points aren't one lattice. Vectors, merits, the
threshold and the order all use the graded modulus, which is the m of this page's formulas.

**A prime modulus** needs the primes of M-1. `--factors` supplies any of them, in any order, and
repeats are harmless. The program finds the rest if all but the largest of them are below 2^32,
apart from a chance of under e^-128 for a random search. Otherwise it may give up, and print the
number that it couldn't factor. That takes about 2 s at 1,024 bits, and 23 s at 4,423.

For a modulus above 2^1024, it first says on standard error that the search may take minutes, and
that `--factors` can shorten it. There's a search, and so that line, only if M-1 has two or more
different primes above 4096 that you haven't supplied. The prime tests come before it, and take
about 15 s at 2^19937-1.

### Comparing with the multiplier that you ship
`--as-good-as A` makes the threshold the merit of A's worst tested dimension, under this run's
modulus, `--dimensions` and `--generator`. It's bad input if A is unfit for that generator. A may be
above the modulus, and is only counted or listed if you supply it as a candidate too. With no
`--generator`, an A that shares a factor with the modulus still sets the threshold, and the report's
second line warns of it.

```sh
tmp/spectral -m 2^31-1 -d 3 --as-good-as 69621 16807 48271
```

It prints:

```
modulus 2147483647, dimensions up to 3, threshold 0.783629 (merit of 69621)
2 candidates: 1 accepted, 1 rejected
  1 rejected in dimension 2

1. 48271 (0xbc8f): merit 0.826878, worst in dimension 3
  dim     merit       gap  squared length  shortest vector
    2  0.895998  2^-15.45      1990735345  (3399, 44488)
    3  0.826878  2^-10.23         1433881  (451, 948, 576)
```

The threshold is A's exact merit, so a candidate that ties with A is accepted. Copying the printed
figure into `--threshold` can give another answer: `-t 0.783629` rejects 69621 itself.

## Limits
**Primality isn't proved.** A prime modulus and the primes of M-1 have to pass the Baillie-PSW test.
No composite below 2^64 passes it, and none of any size is known to.

**Time and memory** depend mostly on the modulus, and on how many candidates are listed.

| Modulus | Random candidates | Threshold | Listed | Time on 4 cores | Memory |
|-|-:|-|-|-:|-:|
| 2^128 | 10,000,000 | 0.7 | top 10 | 0.21 s | 8 MB |
| 2^128 | 1,000,000 | 0.5 | all 192,725 | 0.24 s | 19 MB |
| 2^256 | 2,000,000 | 0.7 | top 10 | 0.08 s | 9 MB |
| 2^1024 | 20,000 | none | top 10 | 0.6 s | 7 MB |
| 2^65536 | 8 | none | all | 0.2 s | 13 MB |
| 2^127-1, `mcg` | 1,000,000 | none | top 10 | 1.3 s | 8 MB |

These times are with AVX-512 and a file as input. The first three are about 2.7 times as long with
only AVX2. Multipliers that are much shorter or longer than the modulus, or that tie with the
threshold, often have to be graded exactly. At 2^128, a million of 64 bits take up to 6 s with no
threshold, and 2.7 GB if they're all listed.

At 128 bits, each candidate that's listed takes about 50 bytes, or 3 KB if it's graded exactly.
`--show-rejected` holds every rejection in memory, even with `--top`, at about 280 bytes each.

## For programmers
NOTES.md has the rules that must always hold. To check a change, run `stet prove --thorough` and
then `stet test --thorough --scripts`, which also runs this page's examples.

### How it works
1. **Fitness** is decided first (src/generator.stet), so an unfit candidate is never graded.
2. **The sieve** is the fast first pass (src/sieve.stet). It takes eight candidates side by side, in
   the *lanes* of vector registers, and holds them to a *bar*. That's the threshold, or if there's
   none, the *floor*, below which a merit can no longer make `--top`'s list. There's no sieve above
   2^256, with `--show-rejected`, or for under 12 lines of input or 352 operands.
3. **Exact grading** takes whatever the sieve can't settle (src/grading.stet). It reduces an exact
   basis by LLL, finds the contenders in floats, and chooses among them exactly.
4. **The report** finds the listed vectors again, mostly in lanes for a long list (src/report.stet).
   A second search with no floats confirms the first ten places (src/shortest.stet).

src/main.counts has branch counts that save about 3%. After changing the code, make it again with
`stet build --profile -- COMMAND`, where the command runs tmp/main on loads like those under Limits.
That build is hundreds of times slower than the real one.

### What's proved, rule by rule
The rules are numbered as in NOTES.md. No proof says that the program finishes, or that its checks
never stop it. The claims take Hermite's constants as given. Reading the options and the multipliers
is only tested, and so is printing the report, its warnings and the notice of a search.

**Rule 1, every vector.** Code that's proved right checks that each printed vector is nonzero and
satisfies its congruence. Its squared length is proved to be the sum of its coordinates' squares.
Putting a multiplier in its lane, and choosing the lane to print, are only tested.

**Rule 2, shortest vectors.** For a modulus up to 2^1024, code that's proved right checks that the
first ten places, and the multiplier that `--as-good-as` names, have no shorter vectors. Otherwise
it's only tested, against brute force and an exact model, and rests on rounding margins that
src/search.stet and src/batch_search.stet argue by hand.

**Rule 3, the threshold.**
- It's proved that the bar from `--as-good-as A` is exactly the least merit of the vectors that are
  found for A. It's only tested that the command passes on the right A, modulus, dimensions and bar,
  and refuses an A that's unfit.
- It's proved that a candidate that exact grading rejects has a vector below the threshold in a
  tested dimension, even if the search is wrong. One that it accepts has a vector in each tested
  dimension, and none of those is below the threshold. That it has no shorter ones rests on rule 2.
- Of the sieve, only the comparison with the bar is proved (src/cutoff.stet), provided that a
  squared length is measured to one part in 2^32. Its margins are checked. The measuring is argued
  by hand in src/batch.stet, and is only tested. So are the use of each dimension's own cutoff, and
  that each verdict goes to the right candidate and count.

**Rule 4, the order.** It's proved that merits are compared exactly, and that exact grading names
the worst dimension of the vectors that it found. Candidates are first sorted by rounded merits, and
two things are proved if the square of each is right to one part in 2^31 (src/standings.stet):
- No listed candidate is outranked by one after it, or by one that was kept but not listed. The sort
  of those that are too close to call is checked.
- Whenever `--top` trims the candidates, none that's left is below the new floor, or is outranked by
  one that's dropped. This doesn't cover a dropped repeat of one that's left.

It's only tested that rounded merits are that accurate, that nothing is lost, repeated or mixed up
as the cores' results are trimmed and joined, and that the floor reaches the other cores. So is the
worst dimension that's printed for an entry from lanes.

**Rule 5, the counts.** For the command line, it's proved that the counts add up to the number
supplied. For standard input, it's only proved that each batch of up to 64 readable lines adds at
least as many candidates as it has multipliers, and no more than it has lines. It's checked that the
sieve gives as many verdicts as it had candidates, and that enough were kept to fill the list.
Cutting the input into batches, adding them up, skipping blank lines and comments, and the dimension
that a rejection is counted in are only tested.

**Rule 6, fitness.**
- It's proved that a generator's period and graded modulus are those in the table of generators, and
  that fitness follows its first two rows. That those rows give their periods is a known theorem,
  which is only tested.
- For an `mcg` at a prime, it's proved that a multiplier is fit exactly when its period is M-1,
  provided that M and the factors of M-1 are prime. It's checked that no factor is missing. The
  prime test, factoring and the period that's printed for an unfit multiplier are only tested.
- It's proved that an unfit multiplier is counted as unfit, and can't take a place or raise the
  floor, where multipliers are taken one at a time. For most lines of a large input, which are taken
  64 at a time, that's only tested.

**Rule 7, no stalls.** This is only tested, on about 100,000 lopsided multipliers at moduli up to
2^1024 (test/stalls.py).
