#!/usr/bin/env python3
"""Makes each part of a list huge in turn. None should take more than a few seconds."""
import itertools
import subprocess

import program

SECONDS = 30

LISTS = {
    "a long meaning": ["A,x,a;" + "b" * 200_000],
    "a tall meaning": ["A,x,a;" + "b " * 100_000],
    "a long word": ["A," + "x" * 200_000 + ",a;b"],
    "a long language": ["A" * 200_000 + ",x,a;b"],
    "many languages": [f"L{i},x,a;b" for i in range(2_000)],
    "many synonyms": [f"A,x{i},a;b" for i in range(50_000)],
    "many repeated rows": ["A,x,a;b"] * 200_000,
}

# The second sets the one link aside.
RUNS = [([], "1 link"), (["--min-need", "5000"], "0 links")]

for (name, rows), (options, links) in itertools.product(LISTS.items(), RUNS):
    try:
        printed, _, _ = program.draw(rows, *options, timeout=SECONDS)
    except (AssertionError, subprocess.TimeoutExpired) as error:
        raise AssertionError(f"with {name}") from error
    assert f"2 meanings, {links}\n" in printed, name
