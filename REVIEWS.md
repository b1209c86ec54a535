# Reviews

## 2027-01-09, a second review, of 369caea
The code is as it was for the review below. I found no new kind of bug, no wrong answer and no panic.
That review's stall is still there, and it reaches further than was known.

### Bug: the stall also hits smaller moduli, and multipliers that look ordinary
    tmp/main -m 2^160 1120334131990127811380382201443231112980297436715

**The right answer** is its report, in milliseconds. This is the inverse of `2^132+131`, so it runs
that generator backwards, and has the same squared lengths: 1236652428878919237632, 294568566 three
times, 27987938, 5031218 and 4086390. The program grades `2^132+131` in 10 ms, and exact LLL and
enumeration with GMP give those lengths for both.

**The program** printed nothing, and I stopped it after 25 minutes, 21 of them on a core. It stalls
with `--top 1` and as `--as-good-as` too, but not with `-d 7` or `-t 0.1`. These are for whoever
fixes it to test as well. The two that finished had the right lengths.

| Modulus | Multiplier | Inverse of | Time |
|-|-|-|-:|
| `2^148` | `242767077346133409774358615342505988305628795` | `2^114+179` | 40 s |
| `2^152` | `4943235858299813297942824492938675241718324055` | `2^126+103` | 7 s |
| `2^167` | `61206746625233023848345327611441379318905962682975` | `2^129+415` | stopped at 30 s |
| `2^2065` | `2^303-224` | | stopped at 30 s |

2^148 is the smallest modulus at which I saw it. There was none in about 40 million tries with sparse
multipliers and their inverses, at moduli from 2^64 to 2^144, most of them about 2^128.

### For the owner to decide
- **A file that's rewritten during a run gives a partial ranking, with no warning.** I emptied a file
  of 2,000,000 candidates half a second into `-m 2^127-1 --generator mcg --top 1 < file`. It ranked
  268,139 and exited with 0, so only the count shows it. Writing the file afresh did much the same.
  Replacing it by a rename is safe. Most commands that read a file behave like this.
- **`--show-rejected` holds every rejection in memory,** even with `--top`, and README.md doesn't say
  so. Three million at 2^128 with `-t 0.7 --top 10` took 830 MB, against under 15 MB without it.
- **An option that's given twice takes its last value,** with no warning, as in
  `--as-good-as 5 --as-good-as 69069`. The report's first line shows which was used.

### What I tried, and found right
- About 7,700 whole reports, on 8 million candidates, against my own exact search with GMP. Two
  thirds were from a build with `--no-avx512`, and they ran on one, three and four cores. They had
  moduli from 2 to 2^4000, thresholds that match a candidate's merit to as many as 80 places, input
  sorted by merit, runs of consecutive multipliers, and ties among a, -a and 1/a.
- The sieve against `--show-rejected`, by the counts and the top ten of 35 million candidates. Half
  had a short vector planted in them, as roots of small polynomials or of unity.
- Confirming 550,000 multipliers, most of them badly skewed, ten at a time. Grading 58,000 more at
  moduli from 2^3000 to 2^30000, and `2^4294967295` as a multiplier.
- Two whole searches with `-d 6 -t 0.8`. All 2,147,483,646 multipliers of 2^31-1 leave 1,824, each of
  which my search accepts, led among the fit ones by Fishman and Moore's 742938285. The 2^27 fit
  ones below 2^30, for an `mcg` at 2^32, leave 132.
- `--factors` at 1,500 primes built from known factors and their powers, with lists that were split,
  repeated, hexadecimal or incomplete. Fitness and periods were right, and it only asked for more
  when two large primes were missing.
- Input from a terminal, a socket, a pipe that doesn't block or that breaks mid-line, and a file
  that's open for writing or that grows. Output to a slow pipe that doesn't block.

I didn't try a processor without AVX2, or any but x86-64.

## 2027-01-09, of 7d603d2
I found one bug, which costs time. I found no wrong answer and no panic.

### Bug: one multiplier can take a quarter of an hour
    tmp/main -m 2^192 2^75+524285

**The right answer** is its report, in milliseconds. Its neighbors `2^75+524277` and `2^75+524293`
take 5 ms each, and exact LLL and enumeration in Python find all seven of its lengths in 3 ms.
SPEC.md covers moduli of 128 bits and beyond. This multiplier is 2^75 + 2^19 - 3, the kind that an
author tries when multiplying has to be done by shifts and adds.

**The program** printed nothing for 876 s, and then the right report. These do the same, and those
with a tick were checked and gave the right lengths in the end. Times are from a busy machine.

| Modulus | Multiplier | Which is | Time | Checked |
|-|-|-|-:|-|
| `2^192` | `0x7fffffffffffff7fffd` | 2^75 - 2^19 - 3 | 1,136 s | |
| `2^1024` | `2^158-1190` | | 277 s | ✓ |
| `2^512` | `2^118+1048577` | 2^118 + 2^20 + 1 | 236 s | ✓ |
| `2^1024` | `2^134-135` | | 147 s | |
| `2^607-1` | `2^269+283` | | 59 s | ✓ |
| `2^256-189` | `2^204-1` | | 21 s | |
| `2^256` | `21990232555525` | 2^44 + 2^42 + 5 | 5 to 12 s | ✓ |

One such line holds up a whole screening, with no sign of which line it is:

    python3 -c 'for i in range(4, 192):
      for j in range(3, i): print(2**i + 2**j - 3)' | tmp/main -m 2^192 --top 10

I stopped that after 15 s, as I did with no `--top`, and with `--generator lcg`. Without the line
37778931862957162233853, all of the other 17,765 are graded and listed in 0.9 s. With `-t 0.1`, that
line is rejected before it can stall. `-m 2^192 --as-good-as 2^75+524285 5` stalls too. So does the
first command with `-d 5`, but not with `-d 4`.

This isn't the slowness of short multipliers that README.md describes, which is microseconds each.
It's rare: of the multipliers 2^i ± 2^j + c, with c one of ±1, ±3 and 5, it's 2 of 181,420 at 2^192,
and 3 of 323,820 at 2^256. There were none at ten moduli from 2^32 to 2^128, and none among 17
million random multipliers of 32 to 160 bits, at moduli from 2^128 to 2^1024.

### Known gaps, for the owner to decide
- **`--generator mcg` can be silent for many minutes at a very large prime.** I stopped
  `-m 2^19937-1 --generator mcg 3` after 560 s, and it had neither answered nor asked for
  `--factors`. The ticket only set a limit up to 2^1024, where it gave up in 2.4 s.
- **Short multipliers can use up the memory.** A million of 64 bits at 2^128, with no `--top` and no
  threshold, took 2.8 GB, as README.md says. Ten million would need more than most machines have.
- **Repeats take places in `--top`.** A multiplier that's supplied three times took two of the top
  three places, with no warning. So joining lists that overlap shortens the real list.
- **`--as-good-as` takes an unusable multiplier without a warning,** if there's no `--generator`.
  `-m 2^31 -d 3 --as-good-as 69070`, a slip for 69069, sets the threshold by an even multiplier.

### What I tried, and found right
- About 1,000 whole reports, on 107,000 candidates, against my own exact LLL and enumeration in
  Python. They had moduli from 2 to 2^3000, twelve shapes of multiplier, ties and repeats, every
  option but `--factors`, and operands, pipes and files.
- The sieve against `--show-rejected`, on 10 million such candidates, and on 1.5 million random ones
  at each of 2^64, 2^128 and 2^256. This was only on a processor with AVX-512.
- Every byte value inside a decimal or hexadecimal line, odd numbers and thresholds, CR, byte-order
  marks, UTF-16, very long comments, and the number of a bad line that's 1.5 million lines in.
- Input that's closed, a folder or partly read already, a full or closed output, and the program
  piped into itself.
- Periods at 150 primes built from known factors, some repeated, and pseudoprimes as the modulus.
- RANLUX's modulus, 600 multiply-with-carry moduli, 2^1000000 (40 s), and a million equal lines.
