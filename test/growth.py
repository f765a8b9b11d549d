#!/usr/bin/env python3
"""Checks that the built program's work grows in step with its input.

Eight times the input should take about 8 times as long, and work that grows by the square takes 64.
It counts the processor's time on one core, and takes the best of three runs.
"""
import os
import subprocess

MOST_GROWTH = 24


def sdbm(name):
    state = 0
    for byte in name.encode():
        state = (state * 65599 + byte) % 2**32
    return f"{state:08x}"


def saved(path, lines):
    with open(path, "w") as file:
        file.writelines(f"{line}\n" for line in lines)
    return path


def hashes_that_fill(count):
    """One pattern fills every other hash's list."""
    hashes = (sdbm(f"{n:06}" if n % 2 else f"{n}x") for n in range(count))
    return ["-r", saved("report", hashes), "-p", "{000..999}{000..999}", "--top", "1"]


# Each makes the arguments for an input of some size, and has the smaller size to try.
INPUTS = [(hashes_that_fill, 50_000)]


def seconds(arguments):
    command = [os.environ["PROGRAM"], "find", "--hash", "sdbm", *arguments]
    child = subprocess.Popen(command, stdout=subprocess.DEVNULL, env={**os.environ, "STET_CORES": "1"})
    _, status, usage = os.wait4(child.pid, 0)
    assert os.waitstatus_to_exitcode(status) == 1, "each input has a hash with no name"
    return usage.ru_utime + usage.ru_stime


def best_seconds(arguments):
    return min(seconds(arguments) for _ in range(3))


for arguments_for, size in INPUTS:
    small, large = (best_seconds(arguments_for(count)) for count in (size, 8 * size))
    print(f"{arguments_for.__name__}: {small:.3f} s, and then {large:.3f} s")
    assert large <= MOST_GROWTH * small
