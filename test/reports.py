#!/usr/bin/env python3
"""Runs the built program, $PROGRAM, at real sizes, and checks its reports with Python's integers."""
import functools
import math
import re
import sys
from fractions import Fraction

import helpers
from helpers import rng

if hasattr(sys, "set_int_max_str_digits"):
    sys.set_int_max_str_digits(0)

HERMITE_POWERS = {2: Fraction(4, 3), 3: 2, 4: 4, 5: 8, 6: Fraction(64, 3), 7: 64, 8: 256}
run = functools.partial(helpers.run, cores=4)


def merit_power(squared_length, t, modulus):
    """Returns merit^(2t)."""
    return Fraction(squared_length**t, modulus**2) / HERMITE_POWERS[t]


def read_entries(report, modulus):
    """Checks every vector, and returns the accepted and rejected (multiplier, lengths) pairs."""
    accepted, rejected = [], []
    for entry in report.split("\n\n")[1:]:
        label, a = entry.split()[0], int(entry.split()[1])
        lengths = {}
        for t, length, vector in re.findall(r"^ +(\d) +\S+ +\S+ +(\d+)  \((.*)\)$", entry, re.M):
            xs = [int(x) for x in vector.split(", ")]
            assert len(xs) == int(t) and sum(x * x for x in xs) == int(length) > 0, entry
            assert sum(x * pow(a, i, modulus) for i, x in enumerate(xs)) % modulus == 0, entry
            lengths[int(t)] = int(length)
        if label == "rejected":
            rejected.append((a, lengths))
        else:
            assert label == f"{len(accepted) + 1}." and list(lengths) == [*range(2, 9)], entry
            accepted.append((a, lengths))
    return accepted, rejected


def check_screening(modulus, count, threshold):
    """Stopping early accepts just those that a full test would, in order of their worst merit."""
    multipliers = [rng.randrange(modulus) for _ in range(count)]
    everyone, _ = read_entries(run(modulus, multipliers), modulus)
    assert sorted(a for a, _ in everyone) == sorted(multipliers)

    worst = [
        min(float(merit_power(length, t, modulus)) ** (0.5 / t) for t, length in lengths.items())
        for _, lengths in everyone
    ]
    assert all(a >= b - 1e-12 for a, b in zip(worst, worst[1:]))

    def misses(lengths):
        bar = Fraction(threshold)
        return [t for t, n in lengths.items() if merit_power(n, t, modulus) < bar ** (2 * t)]

    options = ["-t", threshold, "--show-rejected"]
    report = run(modulus, multipliers, *options)
    assert report == run(modulus, multipliers, *options, cores=1)
    accepted, rejected = read_entries(report, modulus)
    assert accepted == [entry for entry in everyone if not misses(entry[1])]
    assert len(accepted) + len(rejected) == count
    full = dict(everyone)
    for a, lengths in rejected:
        first = misses(full[a])[0]
        assert lengths == {first: full[a][first]}


def check_symmetry(modulus, count):
    """A multiplier's inverse and negative have the same lattice, mirrored. Their reductions have
    nothing in common, so a search that missed a vector would hardly miss it in all three."""
    bits = modulus.bit_length()
    multipliers = []
    while len(multipliers) < 3 * count:
        short = rng.getrandbits(rng.randrange(1, bits))
        a = rng.choice([rng.randrange(modulus), short, 2 ** rng.randrange(bits - 1) + 1])
        if math.gcd(a, modulus) == 1:
            multipliers += [a, pow(a, -1, modulus), modulus - a]
    lengths = dict(read_entries(run(modulus, multipliers), modulus)[0])
    for at in range(0, len(multipliers), 3):
        a, inverse, negative = multipliers[at : at + 3]
        assert lengths[a] == lengths[inverse] == lengths[negative], (modulus, a)


def check_sieve(modulus, multipliers, *options):
    """With --show-rejected, every candidate is graded exactly. The sieve has to agree with that."""
    exact = run(modulus, multipliers, *options, "--show-rejected").split("\nrejected ")[0]
    assert run(modulus, multipliers, *options) == exact, (modulus, options)
    assert run(modulus, multipliers, *options, spell=str, is_piped=False) == exact
    assert run(modulus, multipliers, *options, cores=1, is_piped=False) == exact


def odd_multipliers(modulus, count):
    """Those whose lattices are lopsided or alike, or that are above the modulus."""
    bits = modulus.bit_length()
    shapes = [
        lambda: rng.randrange(modulus),
        lambda: rng.getrandbits(rng.randrange(1, bits + 30)),
        lambda: modulus - rng.getrandbits(rng.randrange(1, bits)),
        lambda: 2 ** rng.randrange(bits) + 2 ** rng.randrange(bits) + 1,
        lambda: modulus * rng.randrange(50) // rng.randrange(50, 5000),
    ]
    multipliers = [rng.choice(shapes)() for _ in range(count)]
    return multipliers + multipliers[: count // 10]


def threshold_below(lengths, modulus, places):
    """Returns the highest threshold that these lengths meet, in units of its last decimal place."""
    low, high = 0, 10**places + 1
    while high - low > 1:
        middle = (low + high) // 2
        bar = Fraction(middle, 10**places)
        is_met = all(merit_power(n, t, modulus) >= bar ** (2 * t) for t, n in lengths.items())
        low, high = (middle, high) if is_met else (low, middle)
    return low


def check_close_thresholds(modulus):
    """A threshold just below a multiplier's merit keeps it, and the next one up rejects it."""
    multipliers = [rng.randrange(modulus) for _ in range(100)]
    everyone, _ = read_entries(run(modulus, multipliers), modulus)
    for place in range(1, 13):
        below = threshold_below(everyone[place][1], modulus, 40)
        for threshold, count in [(below, place + 1), (below + 1, place)]:
            report = run(modulus, multipliers, "-t", f"0.{threshold:040}")
            assert read_entries(report, modulus)[0] == everyone[:count], (modulus, threshold)


def check_as_good_as(modulus, count):
    """Just those whose exact merit is at least the named multiplier's are kept, ties included."""
    multipliers = [rng.randrange(modulus) for _ in range(count)]
    multipliers += odd_multipliers(modulus, count // 10)
    multipliers += [-a % modulus for a in multipliers]
    everyone, _ = read_entries(run(modulus, multipliers), modulus)
    powers = {
        a: {t: merit_power(n, t, modulus) for t, n in lengths.items()} for a, lengths in everyone
    }
    for place in [0, count // 10, count // 2, len(everyone) - 1]:
        named = everyone[place][0]

        def first_miss(a):
            for t, power in powers[a].items():
                if all(power**s < other**t for s, other in powers[named].items()):
                    return t

        misses = {a: first_miss(a) for a in multipliers}
        options = ["--as-good-as", hex(named + modulus)]
        report = run(modulus, multipliers, *options, "--show-rejected")
        accepted, rejected = read_entries(report, modulus)
        assert accepted == [entry for entry in everyone if not misses[entry[0]]], (modulus, named)
        assert [(a, *lengths) for a, lengths in rejected] == [
            (a, misses[a]) for a in multipliers if misses[a]
        ]
        merit = re.search(rf"^\d+\. {named} .*: merit (\S+),", report, re.M)[1]
        assert report.split("\n")[0].endswith(f"threshold {merit} (merit of {named + modulus})")
        check_sieve(modulus, multipliers, *options)
        assert run(modulus, multipliers[::-1], *options) == report.split("\nrejected ")[0]


def check_long_multiplier(modulus):
    """One that's far above the modulus takes time in proportion to its length: under a second."""
    good, long = 0xD1342543DE82EF95, modulus * rng.getrandbits(4 * 10**7) + 5
    options = ["-t", "0.1"]
    assert run(modulus, [good, long], *options, timeout=20) == run(modulus, [good, 5], *options)


def check_a_million():
    multipliers = [rng.getrandbits(128) | 1 for _ in range(10**6)]
    options = ["-t", "0.7", "--top", "5"]
    report = run(2**128, multipliers, *options)
    assert report == run(2**128, multipliers, *options, spell=str, is_piped=False)
    counts = re.search(r"^1000000 candidates: (\d+) accepted", report.replace(",", ""), re.M)
    assert int(counts[1]) > 5 and len(read_entries(report, 2**128)[0]) == 5

    best = read_entries(report, 2**128)[0]
    report = run(2**128, multipliers, "--as-good-as", str(best[3][0]))
    assert read_entries(report, 2**128)[0] == best[:4] and " 4 accepted" in report


check_screening(2**128, 5000, "0.55")
check_screening(2**255 - 19, 500, "0.5")
for modulus, count in [(2**128, 1000), (2**521 - 1, 200), (2**4096, 20), (3**10000, 3)]:
    check_symmetry(modulus, count)
for modulus in [2**64, 2**127 - 1, 2**128, 2**256]:
    multipliers = [rng.randrange(modulus) for _ in range(30000)]
    for options in [["-t", "0.7", "--top", "10"], ["--top", "10"], ["-t", "0.5"]]:
        check_sieve(modulus, multipliers, *options)
for modulus in [243, 564069, 47873217, 2**32, 2**52 + 1, 2**128, 10**60, 2**256 - 189, 2**256 + 1]:
    for options in [[], ["-t", "0.4", "--top", "300"], ["-d", "3", "--top", "3"]]:
        check_sieve(modulus, odd_multipliers(modulus, 2000), *options)
for modulus in [2**64, 2**127 - 1, 2**256]:
    check_close_thresholds(modulus)
for modulus, count in [(2**14, 300), (2**30, 300), (2**127 - 1, 150), (2**256, 60), (2**1025, 10)]:
    check_as_good_as(modulus, count)
check_long_multiplier(2**64)
check_a_million()
