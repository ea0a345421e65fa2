"""Runs the built program, and repeats a script's checks with one seed after another."""
import os
import random
import subprocess
import sys

PROGRAM = os.environ["PROGRAM"]


def run(*arguments, launcher=(), seconds=None):
    """Runs a command on the working folder. `launcher` is the words that go before the program's path."""
    command = [*launcher, PROGRAM, ".", *arguments]
    return subprocess.run(command, capture_output=True, encoding="utf-8", timeout=seconds)


def answered(result):
    assert (result.returncode, result.stderr) == (0, ""), result
    return result.stdout


def rounds(usual_count):
    """Yields each round's seed and generator. The script's argument, if it has one, is how many."""
    for seed in range(int(sys.argv[1]) if len(sys.argv) > 1 else usual_count):
        print("seed", seed, flush=True)
        yield seed, random.Random(seed)
