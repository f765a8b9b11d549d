#!/usr/bin/env python3
"""Takes three whole characters out of a large made-up game, and finds their files by --words.

Nearly all of the 730,000 names have a repeat. The hash and the ties are worked out again here, from
what the built program prints.
"""
import functools
import math
import os
import random
import re
import subprocess
import time

CASES = {"": str, ":lower": str.lower, ":upper": str.upper, ":title": str.capitalize}


def fnv1a(name):
    state = 0x811C9DC5
    for byte in name.encode():
        state = (state ^ byte) * 16777619 % 2**32
    return f"{state:08x}"


def files_of(rng, character, lines, moves):
    for line in rng.sample(lines, 4):
        for take in range(1, 5):
            for language in "en", "fr", "de", "ja", "pt-BR":
                yield f"sound/{language}/{character}/{character}_{line}_{take:02}_{language}.wav"
    for move in rng.sample(moves, 20):
        for take in 1, 2:
            yield f"characters/{character}/anims/{character}_{move}_{take}.anim"
    for part in "body", "head", "hair", "hands", "cloak":
        for kind in "albedo", "normal", "rough":
            yield f"Textures/{character.title()}/T_{character.upper()}_{part}_{kind}.dds"
    yield f"ui/portraits/{character}.png"


def saved(path, lines):
    with open(path, "w") as file:
        file.writelines(f"{line}\n" for line in lines)


def run(*arguments, cores="4"):
    start = time.monotonic()
    command = [os.environ["PROGRAM"], *arguments, "-n", "known.txt", "--words", "new.txt"]
    environment = {**os.environ, "STET_CORES": cores}
    done = subprocess.run(command, capture_output=True, text=True, env=environment)
    print(f"{arguments[0]} took {time.monotonic() - start:.2f} s with {cores} cores")
    assert done.stderr == "", done.stderr
    assert done.returncode == int(": 0 candidates" in done.stdout), done.returncode
    return done.stdout


@functools.cache
def choices(source):
    found = set()
    for choice in source.split("|"):
        low, dots, high = choice.partition("..")
        if choice.startswith("@"):
            found.update(lists[choice].split("|"))
        elif dots:
            found.update(str(n).zfill(len(low)) for n in range(int(low), int(high) + 1))
        else:
            found.add(choice)
    return found


def slots_of(pattern):
    """Each slot has its label, its choices and a repeat's case. A repeat has no choices."""
    for at, part in enumerate(re.split(r"[{}]", pattern)):
        if at % 2 == 0:
            yield None, {part}, None
        elif repeat := re.fullmatch(r"(@\d)(:\w+|)", part):
            yield repeat[1], None, CASES[repeat[2]]
        else:
            label, _, source = part.rpartition("=")
            yield label, choices(source), None


def fits(name, slots, chosen):
    if not slots:
        return name == ""
    label, texts, case = slots[0]
    if case:
        text = case(chosen[label])
        return name.startswith(text) and fits(name[len(text):], slots[1:], chosen)
    return any(
        name[:n] in texts and fits(name[n:], slots[1:], {**chosen, label: name[:n]})
        for n in range(len(name) + 1)
    )


def candidates(printed):
    """Checks each list, and returns the pattern that's printed with each name."""
    patterns = {}
    for section in printed.split("\n\n")[:-1]:
        sizes = []
        for name, pattern, size in re.findall(r"\d\. (.*)\n +fits (\S+) .*?([\d,]+) names?\)", section):
            slots = list(slots_of(pattern))
            assert fnv1a(name) == section[:8] and fits(name, slots, {}), section
            sizes.append(math.prod(len(texts) for _, texts, _ in slots if texts))
            assert size == f"{sizes[-1]:,}", section
            patterns[name] = pattern
        assert sizes == sorted(sizes), section
    return patterns


rng = random.Random(1)
syllables = [a + b for a in "bdfgklmnprstvz" for b in "aeiou"]
words = list(dict.fromkeys("".join(rng.choices(syllables, k=rng.randint(3, 4))) for _ in range(7000)))
lines, moves, new, old = words[:400], words[400:700], words[700:703], words[703:6073]
known = [name for character in old for name in files_of(rng, character, lines, moves)]
lost = [name for character in new for name in files_of(rng, character, lines, moves)]
rng.shuffle(known)
saved("known.txt", known)
saved("new.txt", new)
saved("report.log", [*map(fnv1a, lost), *(fnv1a(f"absent {n}") for n in range(2000 - len(lost)))])

lists = dict(re.findall(r"^(@\w+) = (.*)", run("patterns"), re.M))
printed = run("find", "-r", "report.log")
assert run("find", "-r", "report.log", cores="1") == printed

found = candidates(printed)
missed = [name for name in lost if name not in found]
print(f"{len(lost) - len(missed)} of {len(lost)} files were found among {len(known)} known names")
assert not missed, missed[:5]

# The patterns that found them mean the same when they're given back.
tied = {found[name] for name in lost if "{@1" in found[name]}
assert len(tied) == 3, tied
again = candidates(run("find", "-r", "report.log", *(f"--pattern={pattern}" for pattern in tied)))
assert all(again[name] == pattern for name, pattern in found.items() if pattern in tied)
