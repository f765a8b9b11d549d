#!/usr/bin/env python3
"""Plants names in patterns of a real size, and checks that the built program misses none.

Each search is made with several sizes of table and numbers of cores. That changes how the patterns
are swept, so the names that match by accident have to be the same each time too.
"""
import random
import re

from helpers import HASHES, hash_of, names_in, run, sections_of

# The patterns, and how many names to plant.
SEARCHES = {
    "a large job going forward": (["{1..2101}_{1..2101}.bin"], 2101),
    "a large job going backward": (["{1..3001}_{1..1801}.bin"], 1801),
    "a large job with no wide slot": (["{1..201}_{1..201}_{1..401}_{1..99}"], 401),
    "many large jobs": ([f"{{1..2101}}_{{1..2101}}.{n}" for n in range(40)], 2101),
    "a job that's sifted": (["{1..301}_{1..301}_{1..3}_{1..301}"], 301),
    "classes": (["{1..301}_{1..301}/{1..301}_{1..301}é{1..7}"], 301),
    "patterns that end alike": ([f"{n}/{{1..9}}_{{1..2001}}.wav" for n in range(600)], 1200),
    "lookups in a wide slot, beside another job": (
        ["{1..3}/{1..9001}.wav", *(f"{{1..3}}/{{1..20001}}_{n}" for n in range(600))], 4
    ),
    "a tie within the prefixes": (["{@1=1..2101}/{@1}_{1..901}_{1..31}.bin"], 901),
    "a tie around a wide slot": (["{@1=1..1201}/{1..2101}/{@1}.bin"], 2101),
    "ties that cross each other": (["{@1=1..1501}_{@2=1..1201}/{@1}_{@2}"], 1501),
    "a tie that's filled": (["{@1=1..7}/{1..301}_{1..301}/{1..301}_{1..31}_{@1}"], 301),
    "many tied patterns": ([f"{n}/{{@1=1..2001}}/{{@1}}_{{1..9}}.wav" for n in range(600)], 1200),
}


def planted_names(patterns, count, rng):
    """Each range gives its first and last numbers, and then as many others as there are names."""
    unused = {}

    def number(at, last):
        if not unused.get(at):
            unused[at] = rng.sample(range(2, last), last - 2) + [1, last]
        return str(unused[at].pop())

    names = set()
    for turn in range(count):
        parts, chosen = re.split(r"[{}]", patterns[-turn % len(patterns)]), {}
        for at in range(1, len(parts), 2):
            label, last = re.fullmatch(r"(@\d)?=?(?:1\.\.(\d+))?", parts[at]).groups()
            parts[at] = chosen[label] = number(at, int(last)) if last else chosen[label]
        names.add("".join(parts))
    return names


def found_names(algorithm, patterns, targets, table_mib, cores):
    find = ["find", "--hash", algorithm, "--top", "1000000", "-r", "-", "--table-mib", table_mib]
    find += [f"--pattern={pattern}" for pattern in patterns]
    printed = run(*find, input=" ".join(targets), cores=cores, exit_code=0)
    assert f"\npatterns: {len(patterns)} finished, 0 unfinished" in printed, printed[-300:]

    found = set()
    for section in sections_of(printed):
        for name in names_in(section):
            assert hash_of(algorithm, name) == section[:8], name
            found.add(name)
    return found


rng = random.Random(1)
for title, (patterns, count) in SEARCHES.items():
    for algorithm in HASHES:
        planted = planted_names(patterns, count, rng)
        targets = [hash_of(algorithm, name) for name in sorted(planted)]
        first, *others = (
            found_names(algorithm, patterns, targets, table_mib, cores)
            for table_mib, cores in [("16", 4), ("256", 1), ("1", 3)]
        )
        print(f"{title}, {algorithm}: {len(planted)} planted, {len(first)} found")
        assert planted <= first, sorted(planted - first)[:5]
        assert all(other == first for other in others)
