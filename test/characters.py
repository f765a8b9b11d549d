#!/usr/bin/env python3
"""Takes three whole characters out of a large made-up game, and finds their files by --words.

Nearly all of the 730,000 names have a repeat. Each name's hash and ties are checked against what the
built program prints.
"""
import random
import re

from helpers import Notation, fits, fnv1a, run, saved, sections_of, size_of

FILES = ["-n", "known.txt", "--words", "new.txt"]


def files_of(rng, character, lines, moves):
    for line in rng.sample(lines, 4):
        for take in range(1, 5):
            for language in "en", "fr", "de", "ja", "pt-BR":
                yield f"sound/{language}/{character}/{character}_{line}_{take:02}_{language}.wav"
    for move in rng.sample(moves, 20):
        for take in 1, 2:
            yield f"characters/{character}/anims/{character}_{move}_{take}.anim"
    for part in "body", "head", "hair", "hands", "cloak":
        for kind in "albedo", "normal", "rough":
            yield f"Textures/{character.title()}/T_{character.upper()}_{part}_{kind}.dds"
    yield f"ui/portraits/{character}.png"


def candidates(printed):
    """Checks each list, and returns the pattern that's printed with each name."""
    patterns = {}
    for section in sections_of(printed):
        sizes = []
        for name, pattern, size in re.findall(r"\d\. (.*)\n +fits (\S+) .*?([\d,]+) names?\)", section):
            slots = notation.slots_of(pattern)
            assert fnv1a(name) == section[:8] and fits(name, slots), section
            sizes.append(size_of(slots))
            assert size == f"{sizes[-1]:,}", section
            patterns[name] = pattern
        assert sizes == sorted(sizes), section
    return patterns


rng = random.Random(1)
syllables = [a + b for a in "bdfgklmnprstvz" for b in "aeiou"]
words = list(dict.fromkeys("".join(rng.choices(syllables, k=rng.randint(3, 4))) for _ in range(7000)))
lines, moves, new, old = words[:400], words[400:700], words[700:703], words[703:6073]
known = [name for character in old for name in files_of(rng, character, lines, moves)]
lost = [name for character in new for name in files_of(rng, character, lines, moves)]
rng.shuffle(known)
saved("known.txt", known)
saved("new.txt", new)
saved("report.log", [*map(fnv1a, lost), *(fnv1a(f"absent {n}") for n in range(2000 - len(lost)))])

notation = Notation(run("patterns", *FILES, cores=4))
find = ["find", "-r", "report.log", *FILES]
printed = run(*find, cores=4)
assert run(*find, cores=1) == printed

found = candidates(printed)
missed = [name for name in lost if name not in found]
print(f"{len(lost) - len(missed)} of {len(lost)} files were found among {len(known)} known names")
assert not missed, missed[:5]

# The patterns that found them mean the same when they're given back.
tied = {found[name] for name in lost if "{@1" in found[name]}
assert len(tied) == 3, tied
again = candidates(run(*find, *(f"--pattern={pattern}" for pattern in tied), cores=4))
assert all(again[name] == pattern for name, pattern in found.items() if pattern in tied)
