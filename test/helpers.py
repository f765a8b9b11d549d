"""What the scripts share. The hashes and the notation are worked out again here, apart from the program."""
import functools
import math
import os
import re
import subprocess
import time

MASK = 2**32 - 1
HASHES = {
    "fnv1a": (0x811C9DC5, lambda state, byte: (state ^ byte) * 16777619 & MASK),
    "fnv1": (0x811C9DC5, lambda state, byte: (state * 16777619 & MASK) ^ byte),
    "djb2": (5381, lambda state, byte: (state * 33 + byte) & MASK),
    "sdbm": (0, lambda state, byte: (state * 65599 + byte) & MASK),
}
CASES = {"": str, ":lower": str.lower, ":upper": str.upper, ":title": str.capitalize}


def hash_of(algorithm, name):
    state, step = HASHES[algorithm]
    for byte in name.encode():
        state = step(state, byte)
    return f"{state:08x}"


fnv1a = functools.partial(hash_of, "fnv1a")
sdbm = functools.partial(hash_of, "sdbm")


def saved(path, lines):
    with open(path, "w") as file:
        file.writelines(f"{line}\n" for line in lines)
    return path


def run(*arguments, cores=None, warning="", exit_code=None, **options):
    """Returns what the built program prints. Unless an exit code is given, it has to agree with that."""
    start = time.monotonic()
    command = [os.environ["PROGRAM"], *arguments]
    environment = {**os.environ, "STET_CORES": str(cores)} if cores else None
    done = subprocess.run(command, capture_output=True, text=True, env=environment, **options)
    print(f"{arguments[0]} took {time.monotonic() - start:.2f} s, with cores: {cores or 'all'}")
    assert done.stderr == warning, done.stderr
    if exit_code is None:
        exit_code = int(("\tnone\t" if "--brief" in arguments else ": 0 candidates") in done.stdout)
    assert done.returncode == exit_code, done.returncode
    return done.stdout


def sections_of(printed):
    """Each hash's part of what `find` prints, without the summary."""
    return printed.split("\n\n")[:-1]


def names_in(section):
    return re.findall(r"^  \d+\. (.*)", section, re.M)


class Notation:
    """Reads patterns, with the lists that the command `patterns` printed."""

    def __init__(self, printed):
        self.lists = dict(re.findall(r"^(@\w+) = (.*)", printed, re.M))

    @functools.cache
    def choices(self, source):
        found = set()
        for choice in source.split("|"):
            low, dots, high = choice.partition("..")
            if choice.startswith("@"):
                found.update(self.lists[choice].split("|"))
            elif dots:
                found.update(str(n).zfill(len(low)) for n in range(int(low), int(high) + 1))
            else:
                found.add(choice)
        return found

    def slots_of(self, pattern):
        """Each slot has its label, its choices and a repeat's case. A repeat has no choices."""
        slots = []
        for at, part in enumerate(re.split(r"[{}]", pattern)):
            if at % 2 == 0:
                slots.append((None, {part}, None))
            elif repeat := re.fullmatch(r"(@\d)(:\w+|)", part):
                slots.append((repeat[1], None, CASES[repeat[2]]))
            else:
                label, _, source = part.rpartition("=")
                slots.append((label, self.choices(source), None))
        return slots


def size_of(slots):
    return math.prod(len(texts) for _, texts, _ in slots if texts)


def fits(name, slots, chosen={}):
    if not slots:
        return name == ""
    label, texts, case = slots[0]
    if case:
        text = case(chosen[label])
        return name.startswith(text) and fits(name[len(text):], slots[1:], chosen)
    return any(
        name[:n] in texts and fits(name[n:], slots[1:], {**chosen, label: name[:n]})
        for n in range(len(name) + 1)
    )
