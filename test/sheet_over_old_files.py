#!/usr/bin/env python3
"""Points --sheet at a file that's no part of the run, with many contents and by each way to reach it.

Only an empty file or a picture may ever be lost.
"""
import itertools
import tempfile
from pathlib import Path

import program

WORDS = b"language,word,meanings\nA,x,a;b\n"
TABLE = b"1 language, 1 word, 2 meanings, 1 link\n\nsupport  meaning  meaning\n      1  a        b        only A\n"

EXPENDABLE = [b"", b"<svg", b"<svg/>", b"<svg " + b"\xff" * 100_000]
PRECIOUS = [WORDS + b"B,y,b;c\n", b"x" * len(WORDS), b"\n", b"\0" * 8, b"\xff\xfe" * 100_000, b"<", b"<sv", b"<html><svg/>"]
PRECIOUS += [b" <svg/>", b"<SVG/>", b"\xef\xbb\xbf<svg/>", b'<?xml version="1.0"?><svg/>']

# `shortcut` is a symbolic link to the file.
WAYS = [
    "words.csv --sheet {name}",
    "- --sheet {name} < words.csv",
    "words.csv --sheet shortcut",
    "words.csv --out maps --sheet {name}",
    "words.csv --out new --sheet new/../{name}",
    "words.csv --sheet /dev/fd/3 3< {name}",
    "words.csv --sheet /dev/stdin < {name}",
]


def run(arguments, name, before):
    """Returns the finished run, what the file then holds, and the names of any new files."""
    with tempfile.TemporaryDirectory(dir=".") as folder:
        root = Path(folder)
        (root / "words.csv").write_bytes(WORDS)
        (root / name).write_bytes(before)
        (root / "shortcut").symlink_to(name)
        done = program.run_in_shell(f'"$0" {arguments}', root)
        files = {path.name for path in root.rglob("*") if path.is_file()}
        return done, (root / name).read_bytes(), files - {"words.csv", name, "shortcut"}


for way, name, before in itertools.product(WAYS, ["old.csv", "old.svg"], EXPENDABLE + PRECIOUS):
    done, after, new_files = run(way.format(name=name), name, before)
    case = (way, name, before[:40], done.stderr)
    if before in PRECIOUS:
        assert after == before, f"the file was destroyed: {case}"
        assert (done.returncode, done.stdout, new_files) == (2, b"", set()) and b"--sheet" in done.stderr, case
    else:
        assert (done.returncode, done.stdout) == (0, TABLE) and after.endswith(b"</svg>\n"), case

# Devices take the sheet, and so do the standard streams, even when they add to a file.
sheet = run("words.csv --sheet log", "log", b"")[1]
for arguments, printed, added in [
    ("/dev/null", TABLE, b""),
    ("/dev/stdout", sheet + TABLE, b""),
    ("/dev/stdout >> log", b"", sheet + TABLE),
    ("/dev/fd/1 >> log", b"", sheet + TABLE),
    ("/dev/stderr 2>> log", TABLE, sheet),
    ("/dev/fd/2 2>> log", TABLE, sheet),
]:
    done, after, _ = run(f"words.csv --sheet {arguments}", "log", b"earlier\n")
    assert (done.returncode, done.stdout, after) == (0, printed, b"earlier\n" + added), (arguments, done.stderr)

# Being where the table goes doesn't make a file expendable.
done, after, _ = run("words.csv --sheet log >> log", "log", b"earlier\n")
assert (done.returncode, after) == (2, b"earlier\n"), done
