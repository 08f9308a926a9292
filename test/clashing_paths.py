#!/usr/bin/env python3
"""Tries the files of one run, its list of words and its pictures, in each other's places in a real folder.

A run must save every picture and leave the list alone, or else refuse and change no file.
"""
import itertools
import os
import tempfile
import xml.etree.ElementTree as ET
from pathlib import Path

import program
from drawing import SVG, title

WORDS = "language,word,meanings\nDanish,træ,tree;wood\nGerman,Holz,wood;firewood\n"
PANELS = {"network.svg": "Shared meanings", "danish.svg": "Danish", "german.svg": "German"}

# `alias` is a link to the folder `maps`, and `shortcut` is one to the list.
LISTS = ["words.csv", "maps/words.csv", "maps/network.svg", "maps/german.svg"]
COMMANDS = ['"$0" {list} {options}', '"$0" shortcut {options}', '"$0" - {options} < {list}', 'cat {list} | "$0" - {options}']
FOLDERS = [None, "maps", "alias/", "new"]
SHEETS = [None, "all.svg", "maps/all.svg", "words.csv", "./alias/words.csv", "shortcut"]
SHEETS += [f"{folder}/{name}" for folder in ["maps", "alias"] for name in PANELS]

# These lead nowhere until `--out new` has made its folder.
LATE_SHEETS = ["new/all.svg", "new/german.svg", "new/../all.svg", "new/../words.csv"]


def contents(root):
    paths = (Path(folder, name) for folder, _, names in os.walk(root) for name in names)
    return {path: path.read_text("utf-8") for path in paths if not path.is_symlink()}


def shown(text):
    picture = ET.fromstring(text)
    return "sheet" if picture.find(f"{SVG}g[@transform]") is not None else title(picture)


def check(root, words, command, folder, sheet):
    (root / "maps").mkdir()
    (root / "alias").symlink_to("maps")
    (root / "shortcut").symlink_to(words)
    (root / words).write_text(WORDS, "utf-8")

    # An earlier run's pictures may be replaced, even if they happen to be as long as the list.
    for earlier in ["all.svg", "maps/danish.svg"]:
        (root / earlier).write_text("<svg".ljust(len(WORDS.encode()), "x"))

    wanted = [((root / folder / name).resolve(), picture) for name, picture in PANELS.items() if folder]
    wanted += [((root / sheet).resolve(), "sheet")] if sheet else []
    options = (f"--out {folder} " if folder else "") + (f"--sheet {sheet}" if sheet else "")
    before = contents(root)
    run = program.run_in_shell(command.format(list=words, options=options), root)
    after = contents(root)

    assert after[root / words] == WORDS, "the list was replaced"
    if root / words in dict(wanted) or len(dict(wanted)) < len(wanted):
        assert run.returncode == 2 and b"would replace" in run.stderr and after == before, run
    else:
        assert run.returncode == 0, run
        changed = {path: shown(text) for path, text in after.items() if text != before.get(path)}
        assert sorted(changed.items()) == sorted(wanted), changed


cases = [*itertools.product(LISTS, COMMANDS, FOLDERS, SHEETS), *itertools.product(LISTS, COMMANDS, ["new"], LATE_SHEETS)]
for case in cases:
    with tempfile.TemporaryDirectory(dir=".") as root:
        try:
            check(Path(root).resolve(), *case)
        except AssertionError as error:
            raise AssertionError(case) from error
