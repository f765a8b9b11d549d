#!/usr/bin/env python3
"""Hides some names of a large made-up game, and checks what the built program makes of their hashes.

Each name's hash and pattern are checked against what the program prints. To time another
size, run it as: large.py NAMES HIDDEN [options for find]
"""
import random
import re
import sys

from helpers import Notation, fits, fnv1a, run, saved, size_of


def made_up_game(rng, count):
    syllables = [a + b for a in "bdfgklmnprstvz" for b in "aeiou"]
    words = ["".join(rng.choices(syllables, k=rng.randint(2, 4))) for _ in range(3000)]
    people, places, actions, things = words[:80], words[80:120], words[120:300], words[300:]
    names = set()
    while len(names) < count:
        person, place, action, thing = map(rng.choice, (people, places, actions, things))
        for take in range(1, rng.randint(2, 8)):
            for language in ("en", "fr", "de", "ja", "pt-BR"):
                names.add(f"sound/vo/{person}/{action}_{take:02}_{language}.wav")
            names.add(f"textures/{place}/{thing}_{take}_{rng.choice(['albedo', 'normal'])}.dds")
        names.add(f"ui/icons/{thing.title()}{action.title()}.png")
        names.add(f"levels/{place}/tile_{rng.randrange(10**6):06}.bin")
    return sorted(names)


def brief_line(section):
    first = re.search(r"  1\. (.*)\n +fits (.*)  \((.*)\)\n +(\w+):", section)
    name, pattern, note, verdict = first.groups() if first else ("", "", "", "none")
    return f"{section[:8]}\t{'known' if note == 'known name' else verdict}\t{name}\t{pattern}\n"


name_count, hidden_count = map(int, sys.argv[1:3] or (100_000, 500))
rng = random.Random(1)
names = made_up_game(rng, name_count)
rng.shuffle(names)
hidden, known = names[:hidden_count], names[hidden_count:]
saved("known.txt", known)
saved("report.log", (f"error: no asset 0x{fnv1a(name)}" for name in hidden))

notation = Notation(run("patterns", "-n", "known.txt"))
find = ["find", "-n", "known.txt", "-r", "report.log", *sys.argv[3:]]
printed = run(*find)
*sections, summary = printed.split("\n\n")
print(summary)

# The cores share out the file and the table, but how many there are doesn't show.
for count in 1, 3:
    assert run(*find, cores=count) == printed, count

# A package's whole index gets each known name, and leaves the hidden ones what they got alone.
saved("index.txt", map(fnv1a, known))
indexed = run("find", "-r", "index.txt", *find[1:]).split("\n\n")
by_hash = {section[:8]: section for section in indexed}
assert all(f". {name}\n     fits {name}  (known name)\n" in by_hash[fnv1a(name)] for name in known)
assert all(by_hash[section[:8]] == section for section in sections) and indexed[-1] == summary

# With --brief, each of those hashes has one line, which says what its list puts first.
warning = f"assetfind: {summary}" if "UNFINISHED" in summary else ""
lines = run("find", "--brief", "-r", "index.txt", *find[1:], warning=warning)
assert lines == "".join(map(brief_line, indexed[:-1]))

best = {}
for section in sections:
    target, sizes = section[:8], []
    for name, pattern in re.findall(r"\d\. (.*)\n +fits (\S+)", section):
        slots = notation.slots_of(pattern)
        assert fnv1a(name) == target and fits(name, slots), section
        sizes.append(size_of(slots))
        best.setdefault(target, name)
    assert sizes == sorted(sizes), section

# A few hidden names have a word that no known name has, or lose first place to an accident.
recovered = sum(best.get(fnv1a(name)) == name for name in hidden)
print(f"{recovered} of {hidden_count} hidden names came first")
assert recovered >= 0.95 * hidden_count
