#!/usr/bin/env python3
"""Runs the built program, $PROGRAM, on multipliers of every shape that gives a lopsided lattice, at
moduli up to 2^1024. A stall can be as rare as one in ten thousand of a shape, so it takes many.

Each run has to list a whole batch within a second of processor time."""
import math
import re

from helpers import rng, run


def sign():
    return rng.choice([1, -1])


def short(bits):
    return rng.getrandbits(rng.randrange(bits + 1))


def sparse(bits, terms):
    return sum(sign() << rng.randrange(bits) for _ in range(terms))


def draw_modulus(bits):
    return 2**bits - rng.choice([0, 0, 0, 1, short(10), short(bits - 2), 2 ** rng.randrange(bits)])


def draw_multiplier(modulus):
    bits = modulus.bit_length()
    shapes = [
        lambda: sparse(bits, 1) + sign() * short(24),
        lambda: sparse(bits // 2, 1) + sign() * short(12),
        lambda: sparse(bits // 2, rng.randrange(2, 5)) + sign() * short(3),
        lambda: sparse(bits, rng.randrange(2, 5)) + sign() * short(3),
        lambda: (short(bits // 2) << rng.randrange(bits)) + sign() * short(16),
        lambda: (modulus * short(20) + sparse(bits, 1)) // (short(20) + 1) + sign() * short(16),
        lambda: short(bits),
    ]
    return rng.choices(shapes, weights=[4, 8, 4, 1, 1, 1, 1])[0]() % modulus


def squared_lengths(modulus, multipliers, *options):
    entries = run(modulus, multipliers, *options, cores=1, cpu_seconds=1).split("\n\n")[1:]
    return {int(entry.split()[1]): re.findall(r" (\d+)  \(", entry) for entry in entries}


def check_batch(modulus):
    """A multiplier's inverse looks ordinary, but has the same lattice, mirrored."""
    drawn = [draw_multiplier(modulus) for _ in range(250)]
    inverses = {a: pow(a, -1, modulus) for a in drawn if math.gcd(a, modulus) == 1}
    multipliers = [*drawn, *inverses.values()]
    lengths = squared_lengths(modulus, multipliers, "--show-rejected")
    assert all(len(lengths[a]) == 7 for a in multipliers), modulus
    assert all(lengths[a] == lengths[inverse] for a, inverse in inverses.items()), modulus
    if modulus <= 2**256:  # Then there's a sieve, unless rejections are shown.
        assert squared_lengths(modulus, multipliers) == lengths, modulus


for bits in range(32, 1025, 4):
    check_batch(draw_modulus(bits))
