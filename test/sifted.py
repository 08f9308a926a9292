#!/usr/bin/env python3
"""Checks the tables and pictures of --min-need on tangled lists, against a slow model of setting aside."""
import random
import re

import program
import rules
import seeds
from drawing import SVG, Box, is_dotted


def make_languages(seed):
    """The languages mostly draw on one stock of words, so that needs differ."""
    rng = random.Random(seed)
    meanings = [f"m{i}{rng.choice(['', '', ' with a long name'])}" for i in range(rng.randint(4, rng.choice([8, 24])))]

    def new_word():
        return set(rng.sample(meanings, rng.choice([1, 2, 2, 2, 3, 3, 4])))

    stock = [new_word() for _ in meanings]
    return {
        f"l{language}": {
            f"w{number}" + "a" * rng.choice([0, 3, 6, 18]): rng.choice(stock) if rng.random() < 0.8 else new_word()
            for number in range(rng.randint(1, len(meanings)))
        }
        for language in range(rng.choice([1, 3, 8]))
    }


def cells(table):
    return [re.split("  +", line.strip()) for line in table.splitlines()]


def needers(link, links, languages):
    others = links.keys() - {link}
    covering = [(language, word) for language, _, word in rules.all_words(languages) if link <= word]
    return {language for language, word in covering if len(rules.patches_of(word, others)) > len(rules.patches_of(word, links))}


def keep(full, languages, min_need):
    """`full` has the table's row for each link, in order."""
    kept = dict(full)
    while kept:
        weakest = min(reversed(kept), key=lambda link: len(needers(link, kept, languages)))
        if len(needers(weakest, kept, languages)) >= min_need:
            break
        del kept[weakest]
    return kept


def counted(count, noun):
    return f"{count} {noun}{'' if count == 1 else 's'}"


def expected_sections(summary, full, kept, languages):
    needed = []
    for link, (support, a, b, *note) in kept.items():
        names = needers(link, kept, languages)
        needed.append([support, str(len(names)), a, b] + (note or [f"needed only by {min(names)}"] * (len(names) == 1)))

    aside = [row for link, row in full.items() if link not in kept]
    words = rules.all_words(languages)
    split = sorted([language, form, rules.gloss_of(word, kept)] for language, form, word in words if not rules.is_connected(word, kept))
    counts = [
        [summary.replace(counted(len(full), "link"), counted(len(kept), "link"))],
        [f"{counted(len(aside), 'link')} set aside, {counted(len(split), 'word')} split"],
    ]
    tables = [
        ([["support", "need", "meaning", "meaning"]], needed),
        ([["Set aside:"], ["support", "meaning", "meaning"]], aside),
        ([["Split words:"], ["language", "word", "patches"]], split),
    ]
    return [counts] + [headings + rows for headings, rows in tables if rows]


def check_notice_and_key(panel, notice):
    [shown] = panel.of_class("notice")
    assert shown.text == notice, f"rule 12: {panel.title}"
    line = Box(0, float(shown.get("y")) - 13, panel.page.right, float(shown.get("y")) + 4)
    assert not any(area.overlaps(line) for area, layer in panel.covers if layer > panel.elements.index(shown)), panel.title

    notes = [element for element in panel.elements if element.tag == SVG + "text"]
    assert all(float(note.get("y")) < panel.page.bottom for note in notes), panel.title
    for shows, wording in [("filled", "Only (one|this) language supports"), ("hollow", "Only one other language")]:
        assert any(re.match(wording, note.text) for note in notes) == any(mark.shows == shows for mark in panel.diamonds), panel.title
    assert any("dotted" in note.text for note in notes) == any(map(is_dotted, panel.of_class("word"))), panel.title


def check_sifting(languages, least_needs):
    """Returns the number of dotted outlines that were drawn."""
    rows = rules.rows_of(languages)
    summary, *table = program.draw(rows)[0].splitlines()
    full = {frozenset(row[1:3]): row for row in cells("\n".join(table[2:]))}
    before, dotted_count = full.keys(), 0
    for min_need in least_needs:
        printed, warnings, files = program.draw(rows, "--min-need", str(min_need))
        kept = keep(full, languages, min_need)
        assert [cells(section) for section in printed.split("\n\n")] == expected_sections(summary, full, kept, languages), printed

        panels = rules.check_pictures(files, warnings, languages)
        assert panels[0].links.keys() == kept.keys() <= before, "rule 11"
        before = kept.keys()
        for panel in panels:
            check_notice_and_key(panel, f"Drawn with --min-need {min_need}: {counted(len(full) - len(kept), 'link')} set aside")
            dotted_count += sum(map(is_dotted, panel.of_class("word")))
    return dotted_count


def check(seed):
    """Returns the number of dotted outlines that were drawn."""
    languages = make_languages(seed)
    rules.check_row_order(languages, random.Random(seed), "--min-need", "2")
    return check_sifting(languages, [1, 2, 3 + seed % 4])


assert sum(seeds.check_each(check, range(60))) > 0, "no word was split"
