#!/usr/bin/env python3
"""Checks the rules in the saved pictures when links are named at random, and times a large list."""
import itertools
import random
import re
import time

import program
import rules
import seeds

REMOVAL_WARNING = r'meanings: warning: --link "(.+); (.+)" was removed from the map, since no word needs it\n'

# It takes about a second, so this leaves room for a slow or busy machine.
SECONDS = 20


def options_for(pairs):
    return [f"--link={a};{b}" for a, b in pairs]


def check(seed):
    """Returns the numbers of named links that changed the map, and that were removed."""
    rng = random.Random(seed)
    meanings = [f"m{i}" for i in range(rng.randint(5, 14))]
    languages = {
        f"l{language}": {f"w{n}": set(rng.sample(meanings, rng.randint(2, 5))) for n in range(rng.randint(1, 4))}
        for language in range(rng.randint(1, 4))
    }
    rows, words = rules.rows_of(languages), [word for _, _, word in rules.all_words(languages)]
    share = rng.choice([0.05, 0.2, 1])
    pairs = [pair for pair in itertools.combinations(sorted(set().union(*words)), 2) if rng.random() < share]
    named = set(map(frozenset, pairs))

    printed, warnings, files = program.draw(rows, *options_for(pairs))
    overview, *_ = rules.check_pictures(files, re.sub(REMOVAL_WARNING, "", warnings), languages)
    rules.check_connections(overview, languages)
    rules.check_table(printed, overview, languages)
    rules.check_row_order(languages, rng, *options_for(pairs))

    drawn, removed = overview.links.keys(), re.findall(REMOVAL_WARNING, warnings)
    assert removed == [pair for pair in pairs if frozenset(pair) not in drawn], "rule 13: the warnings"
    for ends in drawn - named:
        assert not all(rules.is_connected(word, (drawn | named) - {ends}) for word in words), f"rule 13: {ends}"

    assert program.draw(rows, *options_for((b, a) for a, b in reversed(pairs))) == (printed, warnings, files), "rule 13: the order of the links"
    usual = program.draw(rows)
    plain = usual[2]["network.svg"]
    confirmed = [pair for pair in re.findall(r"<title>(\w+) – (\w+):", plain) if rng.random() < 0.5]
    assert program.draw(rows, *options_for(confirmed)) == usual, "rule 13: links of the usual map"
    return sum(f"<title>{a} – {b}:" not in plain for a, b in pairs if frozenset((a, b)) in drawn), len(removed)


def check_large_list():
    """Names every possible link of 200 meanings, for 45,000 words."""
    rng = random.Random(1)
    meanings = [f"m{i}" for i in range(200)]
    rows = [f"l{at % 300},w{at},{';'.join(rng.sample(meanings, rng.randint(2, 5)))}" for at in range(45_000)]
    options = options_for(itertools.combinations(meanings, 2))
    start = time.monotonic()
    done = program.run(rows, *options)
    assert time.monotonic() - start < SECONDS

    removed_count = len(re.findall(REMOVAL_WARNING, done.stderr))
    assert f"200 meanings, {19_900 - removed_count:,} links (after removing {removed_count} that" in done.stdout


counts = seeds.check_each(check, range(60))
assert all(map(any, zip(*counts))), "no named link changed a map, or none was removed"
check_large_list()
