#!/usr/bin/env python3
"""Runs the built program, $PROGRAM, at real sizes, and checks its reports with Python's integers."""
import math
import os
import random
import re
import subprocess
import sys
from fractions import Fraction

if hasattr(sys, "set_int_max_str_digits"):
    sys.set_int_max_str_digits(0)

HERMITE_POWERS = {2: Fraction(4, 3), 3: 2, 4: 4, 5: 8, 6: Fraction(64, 3), 7: 64, 8: 256}
rng = random.Random(1)


def merit_power(squared_length, t, modulus):
    """Returns merit^(2t)."""
    return Fraction(squared_length**t, modulus**2) / HERMITE_POWERS[t]


def run(modulus, multipliers, *options, cores="4"):
    done = subprocess.run(
        [os.environ["PROGRAM"], "-m", hex(modulus), *options],
        input="".join(hex(a) + "\n" for a in multipliers),
        env={**os.environ, "STET_CORES": cores},
        capture_output=True,
        text=True,
        timeout=300,
    )
    assert done.returncode == 0 and done.stderr == "", done.stderr
    return done.stdout


def read_entries(report, modulus):
    """Checks every vector, and returns the accepted and rejected (multiplier, lengths) pairs."""
    accepted, rejected = [], []
    for entry in report.split("\n\n")[1:]:
        label, a = entry.split()[0], int(entry.split()[1])
        lengths = {}
        for t, length, vector in re.findall(r"^ +(\d) +\S+ +\S+ +(\d+)  \((.*)\)$", entry, re.M):
            xs = [int(x) for x in vector.split(", ")]
            assert len(xs) == int(t) and sum(x * x for x in xs) == int(length) > 0, entry
            assert sum(x * pow(a, i, modulus) for i, x in enumerate(xs)) % modulus == 0, entry
            lengths[int(t)] = int(length)
        if label == "rejected":
            rejected.append((a, lengths))
        else:
            assert label == f"{len(accepted) + 1}." and list(lengths) == [*range(2, 9)], entry
            accepted.append((a, lengths))
    return accepted, rejected


def check_screening(modulus, count, threshold):
    """Stopping early accepts just those that a full test would, in order of their worst merit."""
    multipliers = [rng.randrange(modulus) for _ in range(count)]
    everyone, _ = read_entries(run(modulus, multipliers), modulus)
    assert sorted(a for a, _ in everyone) == sorted(multipliers)

    worst = [
        min(float(merit_power(length, t, modulus)) ** (0.5 / t) for t, length in lengths.items())
        for _, lengths in everyone
    ]
    assert all(a >= b - 1e-12 for a, b in zip(worst, worst[1:]))

    def misses(lengths):
        bar = Fraction(threshold)
        return [t for t, n in lengths.items() if merit_power(n, t, modulus) < bar ** (2 * t)]

    options = ["-t", threshold, "--show-rejected"]
    report = run(modulus, multipliers, *options)
    assert report == run(modulus, multipliers, *options, cores="1")
    accepted, rejected = read_entries(report, modulus)
    assert accepted == [entry for entry in everyone if not misses(entry[1])]
    assert len(accepted) + len(rejected) == count
    full = dict(everyone)
    for a, lengths in rejected:
        first = misses(full[a])[0]
        assert lengths == {first: full[a][first]}


def check_symmetry(modulus, count):
    """A multiplier's inverse and negative have the same lattice, mirrored. Their reductions have
    nothing in common, so a search that missed a vector would hardly miss it in all three."""
    bits = modulus.bit_length()
    multipliers = []
    while len(multipliers) < 3 * count:
        short = rng.getrandbits(rng.randrange(1, bits))
        a = rng.choice([rng.randrange(modulus), short, 2 ** rng.randrange(bits - 1) + 1])
        if math.gcd(a, modulus) == 1:
            multipliers += [a, pow(a, -1, modulus), modulus - a]
    lengths = dict(read_entries(run(modulus, multipliers), modulus)[0])
    for at in range(0, len(multipliers), 3):
        a, inverse, negative = multipliers[at : at + 3]
        assert lengths[a] == lengths[inverse] == lengths[negative], (modulus, a)


def check_a_million():
    report = run(2**128, (rng.getrandbits(128) | 1 for _ in range(10**6)), "-t", "0.7", "--top", "5")
    counts = re.search(r"^1000000 candidates: (\d+) accepted", report.replace(",", ""), re.M)
    assert int(counts[1]) > 5 and len(read_entries(report, 2**128)[0]) == 5


check_screening(2**128, 5000, "0.55")
check_screening(2**255 - 19, 500, "0.5")
for modulus, count in [(2**128, 1000), (2**521 - 1, 200), (2**4096, 20), (3**10000, 3)]:
    check_symmetry(modulus, count)
check_a_million()
