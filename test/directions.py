#!/usr/bin/env python3
"""Checks that every name in a picture is shown as it would be by itself, in the direction of its first letter."""
import itertools
import random
import re
import unicodedata
import xml.etree.ElementTree as ET

import program
import seeds
from bidi import order, without_controls
from drawing import SVG, Panel, title

# Hebrew, Arabic with a tatweel, Syriac, Thaana, N'Ko, a presentation form, Phoenician and Adlam.
RIGHT_TO_LEFT = "\u05d0\u05d1\u05e9\u0647\u0640\u0712\u0780\u07ca\ufefb\U00010900\U0001e922"
SIGNS = "-=*.?!1\u0661"

BETWEEN_NAMES = r"(, |; | \| | – |: only |: )"


def starts_right_to_left(name):
    return unicodedata.bidirectional(next(filter(str.isalpha, name), "a")) != "L"


def new_name(rng, is_plain):
    """A plain name has the letters of one direction, and nothing else."""
    letters = rng.choice([RIGHT_TO_LEFT, RIGHT_TO_LEFT, "abя"])
    alphabets = [letters] if is_plain else [letters + SIGNS, letters + SIGNS, RIGHT_TO_LEFT + "ab" + SIGNS, "*1"]
    pieces = ("".join(rng.choices(rng.choice(alphabets), k=rng.randint(2, 6))) for _ in range(rng.choice([1, 1, 2, 8])))
    return " ".join(pieces)


def check_lines(lines, whole=None):
    """The lines are one text that was wrapped, or else one line is the start of `whole`."""
    whole = without_controls(whole or " ".join(lines))
    parts = re.split(BETWEEN_NAMES, whole)
    owners = [at for at, part in enumerate(parts) for _ in part]
    start = 0
    for line in lines:
        text, shown = without_controls(line), order(line)
        for owner, places in itertools.groupby(range(len(text)), lambda at: owners[start + at]):
            first, *_, last = 2 * list(places)
            if owner % 2 == 0:
                alone = [first + at for at in order(text[first : last + 1], starts_right_to_left(parts[owner]))]
                assert shown[shown.index(alone[0]) :][: len(alone)] == alone, f"{parts[owner]!a} is out of order in {line!a}"

        # No name has strayed to the wrong side of a bar between patches.
        patches = [text.count("|", 0, at) for at in shown if text[at].isalpha()]
        assert sorted(patches) in (patches, patches[::-1]), f"patches are mixed in {line!a}"
        start += len(text) + 1


def check_panel(root):
    """Returns all of its lines."""
    panel = Panel(root)
    for element in [*root.iter(SVG + "title"), *root.findall(SVG + "text")]:
        check_lines([element.text])
    for group in panel.of_class("meaning"):
        check_lines([line.text for line in group.findall(SVG + "text")])
    for path, tag in zip(reversed(panel.of_class("word")), panel.of_class("tag"), strict=True):
        name = without_controls(title(path))
        for line in tag.findall(SVG + "text"):
            assert without_controls(line.text) == (name if len(name) <= 24 else name[:23] + "…"), ascii(name)
            check_lines([line.text], name)
    for legend in panel.of_class("legend"):
        for _, lines in itertools.groupby(legend, lambda line: line.get("font-weight")):
            check_lines([line.text for line in lines])
    return [line.text for line in root.iter(SVG + "text")]


def check(seed):
    rng, is_plain = random.Random(seed), seed % 4 == 0
    languages, meanings = ([new_name(rng, is_plain) for _ in range(count)] for count in (2, 5))
    stock = [";".join(rng.sample(meanings, rng.randint(1, 4))) for _ in range(4)]
    rows = [f"{rng.choice(languages)},{new_name(rng, is_plain)},{rng.choice(stock)}" for _ in range(10)]
    printed, _, files = program.draw(rows, *rng.choice([[], ["--min-need", "2"]]))
    assert without_controls(printed) == printed
    del files["sheet.svg"]  # It has the panels' own markup, as rules.py checks.
    lines = [line for file in files.values() for line in check_panel(ET.fromstring(file))]

    # Plain names need no help, so they stay in the order that a viewer would put them in.
    if is_plain:
        assert all(order(line) == order(without_controls(line)) for line in lines if "…" not in line and "|" not in line)


seeds.check_each(check, range(200))
