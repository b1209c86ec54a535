#!/usr/bin/env python3
"""Runs the built program, $PROGRAM, at prime moduli on both sides of 2^1024, and checks when it
says that it's searching for the primes of M-1."""
import itertools
import math

from helpers import call, is_prime, random_prime, rng, start

NOTICE = (
    "spectral: searching for large primes of M-1, which may take minutes. "
    "--factors can shorten the search\n"
)


def grade(modulus, *options):
    return call(modulus, [], "--generator", "mcg", "--show-rejected", *options, "2", "3", "5")


def prime_of_size(bits, primes):
    """Returns a prime M of that many bits. M-1 has these primes, and otherwise none above 4096."""
    while True:
        product = math.prod(primes) * rng.randrange(1, 4096) * rng.randrange(1, 4096)
        modulus = (product << (bits - product.bit_length())) + 1
        if is_prime(modulus):
            return modulus


def check_notice(modulus, large_primes):
    """There's a search just if two different large primes are missing. Above 2^1024, that gets one
    line on standard error. The report doesn't depend on who found the primes."""
    distinct, reports = sorted(set(large_primes)), set()
    for count in range(len(distinct) + 1):
        for given in itertools.combinations(distinct, count):
            options = [f"--factors={prime}" for prime in given]
            done = grade(modulus, *options)
            is_due = modulus > 2**1024 and len(distinct) - count >= 2
            assert done.stderr == (NOTICE if is_due else ""), (modulus, given, done.stderr)
            reports.add((done.returncode, done.stdout))
    assert len(reports) == 1 and done.returncode in [0, 1], modulus


def check_notices():
    largest, middle = random_prime(840), random_prime(24)
    for primes in [
        [largest],
        [2**127 - 1] * 7,
        [middle, middle, largest],
        [4099, 4111, random_prime(28), largest],
    ]:
        for bits in [1024, 1025]:
            check_notice(prime_of_size(bits, primes), primes)

    check_notice(2**1024 + 1657867, [2**1023 + 828933])  # M-1 is twice a prime.

    primes = [2**127 - 1, largest]
    done = grade(prime_of_size(1025, primes))
    refusal = "spectral: --factors needs more primes of M-1, since this couldn't be factored: "
    assert done.stderr == f"{NOTICE}{refusal}{math.prod(primes)}\n", done.stderr
    assert done.returncode == 2 and done.stdout == ""


def check_notice_comes_first():
    """This search would take many minutes. The program gets half a minute of processor time."""
    with start(2**19937 - 1, "--generator", "mcg", "3", cpu_seconds=30) as process:
        first_line = process.stderr.readline()
        process.kill()
    assert first_line == NOTICE, first_line


check_notices()
check_notice_comes_first()
