#!/usr/bin/env python3
"""Hides some names of a large made-up game, and checks what the built program makes of their hashes.

The hash and the patterns are worked out again here, from what the program prints. To time another
size, run it as: large.py NAMES HIDDEN [options for find]
"""
import functools
import math
import os
import random
import re
import subprocess
import sys
import time


def fnv1a(name):
    state = 0x811C9DC5
    for byte in name.encode():
        state = (state ^ byte) * 16777619 % 2**32
    return f"{state:08x}"


def made_up_game(rng, count):
    syllables = [a + b for a in "bdfgklmnprstvz" for b in "aeiou"]
    words = ["".join(rng.choices(syllables, k=rng.randint(2, 4))) for _ in range(3000)]
    people, places, actions, things = words[:80], words[80:120], words[120:300], words[300:]
    names = set()
    while len(names) < count:
        person, place, action, thing = map(rng.choice, (people, places, actions, things))
        for take in range(1, rng.randint(2, 8)):
            for language in ("en", "fr", "de", "ja", "pt-BR"):
                names.add(f"sound/vo/{person}/{action}_{take:02}_{language}.wav")
            names.add(f"textures/{place}/{thing}_{take}_{rng.choice(['albedo', 'normal'])}.dds")
        names.add(f"ui/icons/{thing.title()}{action.title()}.png")
        names.add(f"levels/{place}/tile_{rng.randrange(10**6):06}.bin")
    return sorted(names)


def run(*arguments, warning="", **options):
    start = time.monotonic()
    command = [os.environ["PROGRAM"], *arguments]
    done = subprocess.run(command, capture_output=True, text=True, **options)
    print(f"{arguments[0]} took {time.monotonic() - start:.2f} s")
    assert done.stderr == warning, done.stderr
    has_no_candidate = ("\tnone\t" if "--brief" in arguments else ": 0 candidates") in done.stdout
    assert done.returncode == int(has_no_candidate), done.returncode
    return done.stdout


@functools.cache
def choices(source):
    found = set()
    for choice in source.split("|"):
        low, dots, high = choice.partition("..")
        if choice.startswith("@"):
            found.update(lists[choice].split("|"))
        elif dots:
            found.update(str(n).zfill(len(low)) for n in range(int(low), int(high) + 1))
        else:
            found.add(choice)
    return found


def slots_of(pattern):
    parts = re.split(r"[{}]", pattern)
    return [choices(part) if at % 2 else {part} for at, part in enumerate(parts)]


def fits(name, slots):
    if not slots:
        return name == ""
    return any(name[:n] in slots[0] and fits(name[n:], slots[1:]) for n in range(len(name) + 1))


def brief_line(section):
    first = re.search(r"  1\. (.*)\n +fits (.*)  \((.*)\)\n +(\w+):", section)
    name, pattern, note, verdict = first.groups() if first else ("", "", "", "none")
    return f"{section[:8]}\t{'known' if note == 'known name' else verdict}\t{name}\t{pattern}\n"


name_count, hidden_count = map(int, sys.argv[1:3] or (100_000, 500))
rng = random.Random(1)
names = made_up_game(rng, name_count)
rng.shuffle(names)
hidden, known = names[:hidden_count], names[hidden_count:]
with open("known.txt", "w") as file:
    file.writelines(f"{name}\n" for name in known)
with open("report.log", "w") as file:
    file.writelines(f"error: no asset 0x{fnv1a(name)}\n" for name in hidden)

lists = dict(re.findall(r"^(@\w+) = (.*)", run("patterns", "-n", "known.txt"), re.M))
find = ["find", "-n", "known.txt", "-r", "report.log", *sys.argv[3:]]
printed = run(*find)
*sections, summary = printed.split("\n\n")
print(summary)

# The cores share out the file and the table, but how many there are doesn't show.
for count in "1", "3":
    assert run(*find, env={**os.environ, "STET_CORES": count}) == printed, count

# A package's whole index gets each known name, and leaves the hidden ones what they got alone.
with open("index.txt", "w") as file:
    file.writelines(f"{fnv1a(name)}\n" for name in known)
indexed = run("find", "-r", "index.txt", *find[1:]).split("\n\n")
by_hash = {section[:8]: section for section in indexed}
assert all(f". {name}\n     fits {name}  (known name)\n" in by_hash[fnv1a(name)] for name in known)
assert all(by_hash[section[:8]] == section for section in sections) and indexed[-1] == summary

# With --brief, each of those hashes has one line, which says what its list puts first.
warning = f"assetfind: {summary}" if "UNFINISHED" in summary else ""
lines = run("find", "--brief", "-r", "index.txt", *find[1:], warning=warning)
assert lines == "".join(map(brief_line, indexed[:-1]))

best = {}
for section in sections:
    target, sizes = section[:8], []
    for name, pattern in re.findall(r"\d\. (.*)\n +fits (\S+)", section):
        slots = slots_of(pattern)
        assert fnv1a(name) == target and fits(name, slots), section
        sizes.append(math.prod(map(len, slots)))
        best.setdefault(target, name)
    assert sizes == sorted(sizes), section

# A few hidden names have a word that no known name has, or lose first place to an accident.
recovered = sum(best.get(fnv1a(name)) == name for name in hidden)
print(f"{recovered} of {hidden_count} hidden names came first")
assert recovered >= 0.95 * hidden_count
