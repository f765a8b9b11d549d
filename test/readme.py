#!/usr/bin/env python3
"""Checks that each example in README.md prints just what's shown below it."""
import pathlib
import re
import shlex

from helpers import run

project = pathlib.Path(__file__).resolve().parent.parent
readme = (project / "README.md").read_text()
examples = re.findall(r"^    tmp/assetfind (.*)\n\n```text\n((?:.*\n)*?)```", readme, re.M)
assert 0 < len(examples) == readme.count("```text"), examples
for command, shown in examples:
    assert run(*shlex.split(command), cwd=project) == shown, command
