#!/usr/bin/env python3
"""Checks that the built program's work grows in step with its input.

Eight times the input should take about 8 times as long, and work that grows by the square takes 64.
It counts the processor's time on one core, and takes the best of three runs.
"""
import os
import subprocess

from helpers import saved, sdbm

MOST_GROWTH = 24
SHORTEST_TIME = 0.005  # A time below this is mostly noise.


def word(n):
    return f"{n:x}".translate(str.maketrans("0123456789", "ghijklmnop"))


def hashes_that_fill(count):
    """One pattern fills every other hash's list."""
    hashes = (sdbm(f"{n:06}" if n % 2 else f"{n}x") for n in range(count))
    return ["-r", saved("report", hashes), "-p", "{000..999}{000..999}", "--top", "1"]


def hashes_on_one_line(count):
    return ["-r", saved("report", [" ".join(f"{n:08x}" for n in range(count))]), "-p", "a"]


def names_in_their_own_folders(count):
    names = (f"{word(n)}/a_1.png" for n in range(count))
    return ["0x1", "-n", saved("names", names), "--budget", "0"]


def copies_of_a_name(count):
    return ["0x1", sdbm("a/b_1.png"), "-n", saved("names", ["a/b_1.png"] * count)]


def known_hashes(count):
    names = [f"a/b_{n}.png" for n in range(count)]
    return ["0x1", "-r", saved("report", map(sdbm, names)), "-n", saved("names", names), "--budget", "0"]


def words_on_long_lines(count):
    names = ["_".join(map(word, range(first, first + 200))) for first in range(0, count, 200)] + ["a_1"]
    return ["0x1", "-n", saved("names", names), "--budget", "0"]


def extra_words(count):
    return ["0x1", "--words", saved("words", map(word, range(count))), "-p", "{@words}.png"]


def names_in_one_group_of_ties(count):
    names = (f"{word(n)}/{word(n).upper()}_1.png" for n in range(count))
    return ["0x1", "-n", saved("names", names), "--budget", "0"]


def names_in_their_own_groups_of_ties(count):
    names = (f"{word(n)}/{word(n).upper()}.{word(n)}" for n in range(count))
    return ["0x1", "-n", saved("names", names), "--budget", "0"]


# Each makes the arguments for an input of some size, and has the smaller size to try.
INPUTS = [
    (hashes_on_one_line, 20_000),
    (names_in_their_own_folders, 10_000),
    (copies_of_a_name, 100_000),
    (known_hashes, 10_000),
    (words_on_long_lines, 2000),
    (extra_words, 20_000),
    (names_in_one_group_of_ties, 10_000),
    (names_in_their_own_groups_of_ties, 5000),
    (hashes_that_fill, 50_000),
]


def seconds(arguments):
    command = [os.environ["PROGRAM"], "find", "--hash", "sdbm", *arguments]
    one_core = {**os.environ, "STET_CORES": "1"}
    child = subprocess.Popen(command, stdout=subprocess.DEVNULL, env=one_core)
    _, status, usage = os.wait4(child.pid, 0)
    assert os.waitstatus_to_exitcode(status) == 1, "each input has a hash with no name"
    return usage.ru_utime + usage.ru_stime


def best_seconds(arguments):
    return min(seconds(arguments) for _ in range(3))


for arguments_for, size in INPUTS:
    small, large = (best_seconds(arguments_for(count)) for count in (size, 8 * size))
    print(f"{arguments_for.__name__}: {small:.3f} s, and then {large:.3f} s")
    assert large <= MOST_GROWTH * max(small, SHORTEST_TIME)
