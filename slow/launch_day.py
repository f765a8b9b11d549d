"""Makes up a large game's launch day, which is the load that the program is tuned on.

    python3 slow/launch_day.py FOLDER PROGRAM [OTHER_PROGRAM ...]

It writes the known names and an error report in FOLDER, unless they're there. Then it times each
program's three searches, and checks that all the programs print the same.
"""
import os
import random
import statistics
import subprocess
import sys
import time

sys.path.append(os.path.join(os.path.dirname(__file__), "..", "test"))
from helpers import fnv1a, saved

LANGUAGES = ["en", "fr", "de", "es", "it", "ja"]


def made_up_words(rng, count):
    syllables = [a + b + c for a in "bdfgklmnprstvz" for b in "aeiou" for c in ["", "", "n", "r"]]
    words = {}
    while len(words) < count:
        words["".join(rng.choices(syllables, k=rng.randint(2, 4)))] = None
    return list(words)


def character_names(rng, character, lines, moves):
    for line in rng.sample(lines, rng.randint(2, 6)):
        for take in range(1, rng.randint(2, 8)):
            for language in LANGUAGES:
                yield f"sound/vo/{language}/{character}/{line}_{take:02}.wav"
    for move in rng.sample(moves, rng.randint(4, 14)):
        for take in range(1, rng.randint(2, 4)):
            yield f"characters/{character}/anims/{move}_{take:02}.anim"
    for part in rng.sample(["body", "head", "hair", "hands", "cloak", "boots"], rng.randint(2, 5)):
        for kind in ["albedo", "normal", "rough"]:
            yield f"characters/{character}/{character}_{part}_{kind}.dds"


def prop_names(rng, folder, things):
    prop = "_".join(rng.choices(things, k=rng.randint(1, 3)))
    for level in range(rng.randint(2, 4)):
        yield f"props/{folder}/{prop}_lod{level}.mesh"
    for kind in rng.sample(["albedo", "normal", "rough", "metal"], rng.randint(2, 3)):
        yield f"props/{folder}/{prop}_{kind}.dds"
    yield f"props/{folder}/{prop}.mat"


def made_up_game(rng):
    words = made_up_words(rng, 20_000)
    characters, lines, moves = words[:3000], words[3000:3400], words[3400:3700]
    levels, folders, things = words[3700:3800], words[3800:4700], words[4700:]
    names = set()
    for character in characters:
        names.update(character_names(rng, character, lines, moves))
    for _ in range(40_000):
        names.update(prop_names(rng, rng.choice(folders), things))
    for level in levels:
        width, height = rng.randint(16, 40), rng.randint(16, 40)
        names.update(f"levels/{level}/tile_{x}_{y}.bin" for x in range(width) for y in range(height))
    for _ in range(20_000):
        names.add(f"ui/icons/{rng.choice(things).title()}{rng.choice(moves).title()}.png")
    return sorted(names)


def write_game(folder):
    rng = random.Random(1)
    names = made_up_game(rng)
    lost = rng.sample(names, 2000)
    known = sorted(set(names) - set(lost))
    saved(f"{folder}/sorted.txt", known)
    rng.shuffle(known)
    saved(f"{folder}/shuffled.txt", known)
    saved(f"{folder}/report.log", (f"error: no asset 0x{fnv1a(name)}" for name in lost))


def searches(folder, order):
    with open(f"{folder}/report.log") as file:
        hashes = [line.split()[-1] for line in file]
    find = ["find", "--names", f"{folder}/{order}.txt"]
    pattern = "props/{@words}/{@words}_{@words}_{lod|var}{0..59}.mesh"
    yield "report", [*find, "--report", f"{folder}/report.log"]
    yield "one hash", [*find, hashes[0]]
    yield "pattern", [*find, "--pattern", pattern, *hashes[:3]]


def timed(command):
    """Returns what the command printed, its seconds and its peak megabytes."""
    start = time.monotonic()
    child = subprocess.Popen(command, stdout=subprocess.PIPE)
    output = child.stdout.read()
    _, _, usage = os.wait4(child.pid, 0)
    return output, time.monotonic() - start, usage.ru_maxrss / 1024


def main(folder, *programs):
    if not os.path.exists(f"{folder}/report.log"):
        os.makedirs(folder, exist_ok=True)
        write_game(folder)
        os.execv(sys.executable, [sys.executable, *sys.argv])  # A child's peak starts at ours.

    for order in ["sorted", "shuffled"]:
        for title, arguments in searches(folder, order):
            printed = set()
            for program in programs:
                runs = [timed([program, *arguments])]
                while len(runs) < 9 and sum(run[1] for run in runs) < 2:
                    runs.append(timed([program, *arguments]))
                outputs, seconds, megabytes = zip(*runs)
                printed.update(outputs)
                print(f"{order:9}{title:9}{statistics.median(seconds):7.3f} s"
                      f"{max(megabytes):6.0f} MB  {program}")
            assert len(printed) == 1, "the outputs differ"


main(*sys.argv[1:])
