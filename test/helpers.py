"""What the scripts share: starting the built program, $PROGRAM, and drawing numbers to give it."""
import os
import random
import resource
import subprocess
import tempfile

rng = random.Random(1)


def start(modulus, *arguments, stdin=subprocess.PIPE, cores=None, cpu_seconds=None):
    """A limit on processor time isn't used up by a busy machine, as one on the clock would be."""

    def limit_time():
        resource.setrlimit(resource.RLIMIT_CPU, (cpu_seconds, cpu_seconds))

    return subprocess.Popen(
        [os.environ["PROGRAM"], "-m", hex(modulus), *arguments],
        env={**os.environ, "STET_CORES": str(cores)} if cores else None,
        preexec_fn=limit_time if cpu_seconds else None,
        stdin=stdin,
        stdout=subprocess.PIPE,
        stderr=subprocess.PIPE,
        text=True,
    )


def call(modulus, multipliers, *arguments, spell=hex, is_piped=True, timeout=300, **limits):
    """Gives the program its multipliers through a pipe or a file, and returns how it ended."""
    text = "".join(spell(a) + "\n" for a in multipliers)
    with tempfile.TemporaryFile("w+") as file:
        if not is_piped:
            file.write(text)
            file.seek(0)
        stdin = subprocess.PIPE if is_piped else file
        with start(modulus, *arguments, stdin=stdin, **limits) as process:
            try:
                stdout, stderr = process.communicate(text if is_piped else None, timeout)
            finally:
                process.kill()
    return subprocess.CompletedProcess(process.args, process.returncode, stdout, stderr)


def run(modulus, *arguments, **settings):
    """As `call`, for a run that has to succeed with no message. Returns the report."""
    done = call(modulus, *arguments, **settings)
    assert done.returncode >= 0, f"it ran out of time, or crashed, at the modulus {modulus:#x}"
    assert done.returncode == 0 and done.stderr == "", done.stderr
    return done.stdout


def is_prime(n):
    """This is only for numbers above 1000."""
    has_small_factor = any(n % k == 0 for k in range(2, 1000))
    return not has_small_factor and all(pow(base, n - 1, n) == 1 for base in [2, 3, 5, 7, 11])


def random_prime(bits):
    """Returns one that's a little below 2^bits."""
    while not is_prime(n := 2**bits - rng.getrandbits(bits - 4)):
        pass
    return n
