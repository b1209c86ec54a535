#!/usr/bin/env python3
"""Runs the built program, $PROGRAM, with --generator at real sizes. Fitness is worked out here from
known factors, and fit multipliers have to be ranked as they'd be alone at the graded modulus."""
import math
import re

from helpers import call, is_prime, random_prime, rng, run

MERSENNE_127_PRIMES = [2, 3, 7, 19, 43, 73, 127, 337, 5419, 92737, 649657, 77158673929]


class Lcg:
    def __init__(self, modulus, primes):
        self.kind, self.modulus, self.period, self.graded = "lcg", modulus, modulus, modulus
        self.step = math.lcm(*primes, 4 if modulus % 4 == 0 else 1)

    def flaw(self, a):
        return "it doesn't give the full period" if (a - 1) % self.step else None


class BinaryMcg:
    def __init__(self, bits):
        self.kind, self.modulus = "mcg", 2**bits
        self.period = self.graded = 2**bits // 4

    def flaw(self, a):
        return "it isn't 5 modulo 8" if a % 8 != 5 else None


class PrimeMcg:
    def __init__(self, modulus, primes):
        self.kind, self.modulus, self.period, self.graded = "mcg", modulus, modulus - 1, modulus
        self.primes = primes

    def flaw(self, a):
        period = self.period if a % self.modulus else 1
        for prime in self.primes:
            while period % prime == 0 and pow(a, period // prime, self.modulus) == 1:
                period //= prime
        return f"its period is {period}" if period != self.period else None


def check_reports(generator, count):
    modulus, bits = generator.modulus, generator.modulus.bit_length()
    multipliers = [rng.randrange(modulus) for _ in range(count)] + [0, 1, modulus, modulus + 1]
    multipliers += [rng.getrandbits(rng.randrange(1, bits + 40)) for _ in range(count // 10)]
    rng.shuffle(multipliers)
    flaws = {a: generator.flaw(a) for a in multipliers}
    fit = [a for a in multipliers if not flaws[a]]
    unfit = len(multipliers) - len(fit)
    for options in [["--top", "5"], ["-t", "0.5", "--top", "5"], ["-t", "0.3", "-d", "4"]]:
        alone, *entries = run(generator.graded, fit, *options, "--show-rejected").split("\n\n")
        first, counts, *dimensions = alone.split("\n")
        accepted = int(counts.split()[2].replace(",", ""))
        rejected = len(multipliers) - accepted
        summary = [
            f"modulus {modulus}, " + first.split(", ", 1)[1],
            f"generator {generator.kind}, period {generator.period}, "
            f"graded modulo {generator.graded}",
            f"{len(multipliers):,} candidates: {accepted:,} accepted, {rejected:,} rejected",
            f"  {unfit:,} rejected as unfit",
            *dimensions,
        ]
        ranked = [entry.rstrip() for entry in entries if not entry.startswith("rejected")]
        listed = {int(entry.split()[1]): entry.rstrip() for entry in entries[len(ranked) :]}
        for a in multipliers:
            if flaws[a]:
                listed[a] = f"rejected {a} ({a:#x}) as unfit: {flaws[a]}"

        short = "\n\n".join(["\n".join(summary), *ranked]) + "\n"
        long = short + "".join(f"\n{listed[a]}\n" for a in multipliers if a in listed)
        options += ["--generator", generator.kind]
        assert run(modulus, multipliers, *options) == short, (modulus, options)
        assert run(modulus, multipliers, *options, spell=str, is_piped=False) == short
        assert run(modulus, multipliers, *options, "--show-rejected") == long, (modulus, options)


def prime_after_multiple(primes):
    """Returns an mcg whose period is the primes' product, times a number below 2^21."""
    while not is_prime(2 * (extra := random_prime(20)) * math.prod(primes) + 1):
        pass
    return PrimeMcg(2 * extra * math.prod(primes) + 1, [2, extra, *primes])


def check_periods(generator, *options):
    """Each prime has to be known for the period of its own power to come out right."""
    modulus = generator.modulus
    multipliers = [pow(3, prime, modulus) for prime in set(generator.primes)]
    report = call(modulus, multipliers, "--generator", "mcg", "--show-rejected", *options).stdout
    assert re.findall("as unfit: (.*)", report) == [generator.flaw(a) for a in multipliers], modulus


def check_giving_up():
    """The worst case has many primes that are found only near the end of the search."""
    for count in [0, 18]:
        large = [random_prime(501 - 20 * count), random_prime(501 - 20 * count)]
        generator = prime_after_multiple([random_prime(40) for _ in range(count)] + large)
        done = call(generator.modulus, [3], "--generator", "mcg", timeout=10)
        assert done.returncode == 2 and done.stdout == "" and "--factors" in done.stderr
        check_periods(generator, "--factors", ",".join(map(str, generator.primes[:-1])))


def check_a_million():
    multipliers = [rng.getrandbits(127) for _ in range(10**6)]
    report = run(2**127 - 1, multipliers, "--generator", "mcg", "--top", "20", timeout=45)
    generator = PrimeMcg(2**127 - 1, MERSENNE_127_PRIMES)
    listed = [int(a) for a in re.findall(r"^\d+\. (\d+)", report, re.M)]
    assert len(listed) == 20 and not any(generator.flaw(a) for a in listed)
    counts = re.search(r"^1000000 candidates: (\d+) accepted", report.replace(",", ""), re.M)
    assert abs(int(counts[1]) - 10**6 * math.prod(1 - 1 / p for p in generator.primes)) < 3000


for bits in [8, 26, 53, 64, 66, 128, 130, 256, 258]:
    check_reports(BinaryMcg(bits), 3000)
for modulus, primes in [(2**64, [2]), (2**256, [2]), (10**30, [2, 5]), (2 * 3**70, [2, 3])]:
    check_reports(Lcg(modulus, primes), 3000)
check_reports(PrimeMcg(65537, [2]), 2000)
check_reports(PrimeMcg(2**61 - 1, [2, 3, 5, 7, 11, 13, 31, 41, 61, 151, 331, 1321]), 2000)
check_reports(PrimeMcg(2**127 - 1, MERSENNE_127_PRIMES), 2000)
check_periods(prime_after_multiple([random_prime(32) for _ in range(31)]))
check_periods(prime_after_multiple([random_prime(32)] * 3 + [random_prime(200)] * 3))
check_giving_up()
check_a_million()
