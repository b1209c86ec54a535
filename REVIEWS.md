# Reviews

## 2027-01-09, of 7d603d2
I found one bug, which costs time. I found no wrong answer and no panic.

### Bug: one multiplier can take a quarter of an hour
    tmp/main -m 2^192 2^75+524285

**The right answer** is its report, in milliseconds. Its neighbors `2^75+524277` and `2^75+524293`
take 5 ms each, and exact LLL and enumeration in Python find all seven of its lengths in 3 ms.
SPEC.md covers moduli of 128 bits and beyond. This multiplier is 2^75 + 2^19 - 3, the kind that an
author tries when multiplying has to be done by shifts and adds.

**The program** printed nothing for 876 s, and then the right report. These do the same, and those
with a tick were checked and gave the right lengths in the end. Times are from a busy machine.

| Modulus | Multiplier | Which is | Time | Checked |
|-|-|-|-:|-|
| `2^192` | `0x7fffffffffffff7fffd` | 2^75 - 2^19 - 3 | 1,136 s | |
| `2^1024` | `2^158-1190` | | 277 s | ✓ |
| `2^512` | `2^118+1048577` | 2^118 + 2^20 + 1 | 236 s | ✓ |
| `2^1024` | `2^134-135` | | 147 s | |
| `2^607-1` | `2^269+283` | | 59 s | ✓ |
| `2^256-189` | `2^204-1` | | 21 s | |
| `2^256` | `21990232555525` | 2^44 + 2^42 + 5 | 5 to 12 s | ✓ |

One such line holds up a whole screening, with no sign of which line it is:

    python3 -c 'for i in range(4, 192):
      for j in range(3, i): print(2**i + 2**j - 3)' | tmp/main -m 2^192 --top 10

I stopped that after 15 s, as I did with no `--top`, and with `--generator lcg`. Without the line
37778931862957162233853, all of the other 17,765 are graded and listed in 0.9 s. With `-t 0.1`, that
line is rejected before it can stall. `-m 2^192 --as-good-as 2^75+524285 5` stalls too. So does the
first command with `-d 5`, but not with `-d 4`.

This isn't the slowness of short multipliers that README.md describes, which is microseconds each.
It's rare: of the multipliers 2^i ± 2^j + c, with c one of ±1, ±3 and 5, it's 2 of 181,420 at 2^192,
and 3 of 323,820 at 2^256. There were none at ten moduli from 2^32 to 2^128, and none among 17
million random multipliers of 32 to 160 bits, at moduli from 2^128 to 2^1024.

### Known gaps, for the owner to decide
- **`--generator mcg` can be silent for many minutes at a very large prime.** I stopped
  `-m 2^19937-1 --generator mcg 3` after 560 s, and it had neither answered nor asked for
  `--factors`. The ticket only set a limit up to 2^1024, where it gave up in 2.4 s.
- **Short multipliers can use up the memory.** A million of 64 bits at 2^128, with no `--top` and no
  threshold, took 2.8 GB, as README.md says. Ten million would need more than most machines have.
- **Repeats take places in `--top`.** A multiplier that's supplied three times took two of the top
  three places, with no warning. So joining lists that overlap shortens the real list.
- **`--as-good-as` takes an unusable multiplier without a warning,** if there's no `--generator`.
  `-m 2^31 -d 3 --as-good-as 69070`, a slip for 69069, sets the threshold by an even multiplier.

### What I tried, and found right
- About 1,000 whole reports, on 107,000 candidates, against my own exact LLL and enumeration in
  Python. They had moduli from 2 to 2^3000, twelve shapes of multiplier, ties and repeats, every
  option but `--factors`, and operands, pipes and files.
- The sieve against `--show-rejected`, on 10 million such candidates, and on 1.5 million random ones
  at each of 2^64, 2^128 and 2^256. This was only on a processor with AVX-512.
- Every byte value inside a decimal or hexadecimal line, odd numbers and thresholds, CR, byte-order
  marks, UTF-16, very long comments, and the number of a bad line that's 1.5 million lines in.
- Input that's closed, a folder or partly read already, a full or closed output, and the program
  piped into itself.
- Periods at 150 primes built from known factors, some repeated, and pseudoprimes as the modulus.
- RANLUX's modulus, 600 multiply-with-carry moduli, 2^1000000 (40 s), and a million equal lines.
