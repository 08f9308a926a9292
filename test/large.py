#!/usr/bin/env python3
"""Runs the built program on a large list, and checks the rules against the SVG files it saves."""
import math
import random

import rules

MEANING_COUNT = 200
LANGUAGE_COUNT = 150


def make_languages():
    """Words mostly spread to meanings that are near on a hidden map, and sometimes jump."""
    rng = random.Random(1)
    places = {f"m{i}": (rng.random(), rng.random()) for i in range(MEANING_COUNT)}
    near = {m: sorted(places, key=lambda n: math.dist(at, places[n]))[1:5] for m, at in places.items()}
    languages = {}
    for language in range(LANGUAGE_COUNT):
        words, left = {}, set(places)
        while left:
            word = {rng.choice(sorted(left))}
            while rng.random() < 0.6:
                word.add(rng.choice(near[rng.choice(sorted(word))]))
            if rng.random() < 0.003:
                word.add(rng.choice(sorted(places)))
            left -= word
            words[f"w{len(words)}"] = word
        languages[f"l{language}"] = words
    return languages


overview = rules.check(make_languages())
assert len(overview.boxes) == MEANING_COUNT
assert any(link.support.startswith("only ") for link in overview.links.values())
