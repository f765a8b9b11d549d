#!/usr/bin/env python3
"""Checks that the built program abandons any kind of broad pattern once its lists are full.

The names have to be those of a search that goes on, which is one with a --top that's never reached.
"""
import re

from helpers import fnv1a, hash_of, names_in, run, sections_of

# It takes about a second at most, and the rest is for a slow machine.
SECONDS = 8
GROUP = "{000..999}"
CROSSING = "{@1=0..199999}_{@2=0..199999}/{@1}_{@2}"

# The hash, the pattern, its size, --top, and the names whose hashes are asked about.
SEARCHES = {
    "too broad to sweep": ("fnv1a", GROUP * 8, 10**24, 3, ["a", "b", "c"]),
    "quick to sweep": ("fnv1", GROUP * 5 + "{0..9}", 10**16, 3, ["a"]),
    "too large for a float": ("fnv1a", GROUP * 110, 10**330, 2, ["a"]),
    "a tie that's slow to sweep": (
        "fnv1a", "{@1=0..999999}_{0..9999}_{0..9999}/{@1}", 10**14, 3, ["a"]
    ),
    "ties that cross": ("sdbm", CROSSING, 4 * 10**10, 1, ["0_0/0_0", "7_3/7_3"]),
    "broad only for its matches": ("djb2", "{az|bY}_" * 40, 2**40, 3, ["az_" * 40]),
}


def find(*arguments, **options):
    return run("find", *arguments, exit_code=0, **options)


def lists_in(printed):
    return [names_in(section) for section in sections_of(printed)]


def is_estimate_for(text, size):
    digits, _, exponent = text.partition("e")
    return abs(float(digits) / (size / (10 ** int(exponent or 0) << 32)) - 1) < 0.05


for title, (algorithm, pattern, size, top, names) in SEARCHES.items():
    print(title)
    search = ["-v", "--hash", algorithm, "-p", pattern, *(hash_of(algorithm, name) for name in names)]
    printed = find(*search, "--top", str(top), "--budget", str(10**15), timeout=SECONDS)

    summary = printed.split("\n\n")[-1]
    assert summary.startswith("patterns: 0 finished, 0 unfinished"), summary
    assert "left" in summary and "UNFINISHED" not in printed, printed
    estimates = re.findall(r"doubtful: (\S+) accidental", printed)
    assert len(estimates) == top * len(names), printed
    assert all(is_estimate_for(text, size) for text in estimates), printed

    # Neither the budget nor the number of cores shows.
    assert find(*search, "--top", str(top), cores=3) == printed

    # This pays for the flooded pattern's first lookup, which has 2^18 matches.
    going_on = find(*search, "--top", str(10**9), "--budget", str(3 * 10**8))
    assert lists_in(printed) == [found[:top] for found in lists_in(going_on)], printed

# Nor is any time spent on a broad pattern if the lists fill before it.
search = ["-p", "a", "-p", CROSSING, "--top", "1", fnv1a("a")]
printed = find(*search, "--budget", str(10**15), timeout=SECONDS)
assert printed.endswith("patterns: 1 finished, 0 unfinished, in 1,017 steps\n"), printed
