#!/usr/bin/env python3
"""Links every two meanings, which leaves the marks ever less room."""
import itertools
import os
import subprocess

ROWS = [f"A,w{a}-{b},m{a};m{b}\n" for a, b in itertools.combinations(range(1, 46), 2)]


def run(*options):
    text = "".join(["language,word,meanings\n", *ROWS])
    return subprocess.run([os.environ["PROGRAM"], "-", *options], input=text, encoding="utf-8", capture_output=True, check=True)


plain = run()
assert plain.stderr == "" and "990 links\n" in plain.stdout
for options in [("--out", "maps"), ("--sheet", "all.svg")]:
    drawn = run(*options)
    assert drawn.stdout == plain.stdout, options
    assert drawn.stderr.count("\n") == 1 and "the table is right" in drawn.stderr, f"no warning with {options}"
