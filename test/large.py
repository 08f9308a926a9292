#!/usr/bin/env python3
"""Runs the built program on a large list, and checks the rules against the SVG files it saves."""
import math
import os
import random
import re
import subprocess
import xml.etree.ElementTree as ET

MEANING_COUNT = 200
LANGUAGE_COUNT = 150

# Outlines are slow to check in Python, so only this many panels' are.
OUTLINED_PANELS = 25

SVG = "{http://www.w3.org/2000/svg}"


def make_languages():
    """Words mostly spread to meanings that are near on a hidden map, and sometimes jump."""
    rng = random.Random(1)
    places = {f"m{i}": (rng.random(), rng.random()) for i in range(MEANING_COUNT)}
    near = {m: sorted(places, key=lambda n: math.dist(at, places[n]))[1:5] for m, at in places.items()}
    languages = {}
    for language in range(LANGUAGE_COUNT):
        words, left = {}, set(places)
        while left:
            word = {rng.choice(sorted(left))}
            while rng.random() < 0.6:
                word.add(rng.choice(near[rng.choice(sorted(word))]))
            if rng.random() < 0.003:
                word.add(rng.choice(sorted(places)))
            left -= word
            words[f"w{len(words)}"] = word
        languages[f"l{language}"] = words
    return languages


def is_connected(word, links):
    reached, waiting = set(), [min(word)]
    while waiting:
        at = waiting.pop()
        reached.add(at)
        waiting += [m for m in word - reached if frozenset((at, m)) in links]
    return reached == word


def of_class(panel, name):
    return [element for element in panel.iter() if element.get("class") == name]


def title(element):
    return element.find(SVG + "title").text


def boxes(panel):
    return {
        title(meaning): [float(meaning.find(SVG + "rect").get(key)) for key in ("x", "y", "width", "height")]
        for meaning in of_class(panel, "meaning")
    }


def link_supports(panel):
    parts = [re.fullmatch(r"(\S+) – (\S+): (.+)", title(link)) for link in of_class(panel, "link")]
    return {frozenset((part[1], part[2])): part[3] for part in parts}


def enclosed(path, places):
    """Returns the meanings whose centers the path fills, by the even-odd rule."""
    inside = set()
    for ring in path.split("M")[1:]:
        points = [(float(x), float(y)) for x, y in re.findall(r"([-\d.]+),([-\d.]+)", ring)]
        for meaning, (left, top, width, height) in places.items():
            x, y = left + width / 2, top + height / 2
            for (x1, y1), (x2, y2) in zip(points, points[1:] + points[:1]):
                if (y1 > y) != (y2 > y) and x < x1 + (x2 - x1) * (y - y1) / (y2 - y1):
                    inside ^= {meaning}
    return inside


languages = make_languages()
with open("words.csv", "w") as file:
    file.write("language,word,meanings\n")
    for language, words in languages.items():
        for form, word in words.items():
            file.write(f"{language},{form},{';'.join(sorted(word))}\n")

subprocess.run([os.environ["PROGRAM"], "words.csv", "--out", "maps", "--sheet", "all.svg"], check=True, stdout=subprocess.DEVNULL)
assert len(os.listdir("maps")) == LANGUAGE_COUNT + 1
assert len(ET.parse("all.svg").getroot().findall(SVG + "g")) == LANGUAGE_COUNT + 1

overview = ET.parse("maps/network.svg").getroot()
places, supports = boxes(overview), link_supports(overview)
assert len(places) == MEANING_COUNT

all_words = [(language, word) for language, words in languages.items() for word in words.values()]
assert all(is_connected(word, supports) for _, word in all_words)
for link, support in supports.items():
    covering = [(language, word) for language, word in all_words if link <= word]
    others = supports.keys() - {link}
    assert any(not is_connected(word, others) for _, word in covering), f"{link} is spare"
    supporters = {language for language, _ in covering}
    expected = f"only {min(supporters)}" if len(supporters) == 1 else f"{len(supporters)} languages"
    assert support == expected, link

lone = [support for support in supports.values() if support.startswith("only ")]
assert lone
for number, (language, words) in enumerate(languages.items()):
    panel = ET.parse(f"maps/{language}.svg").getroot()
    assert boxes(panel) == places and link_supports(panel) == supports, language
    is_filled = [mark.get("fill") != "white" for mark in of_class(panel, "mark")]
    assert is_filled == [support == f"only {language}" for support in lone], language

    outlines = {form: path.get("d") for path in of_class(panel, "word") for form in title(path).split(", ")}
    assert outlines.keys() == words.keys(), language
    if number < OUTLINED_PANELS:
        for form, word in words.items():
            assert enclosed(outlines[form], places) == word, f"{form} in {language}"
