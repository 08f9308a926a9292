#!/usr/bin/env python3
"""With 45,000 words and 200 meanings, --min-need should add no more than about a second."""
import random
import resource

import program

# It adds about 0.2 s to these lists, so this leaves room for a slow or busy machine.
SECONDS = 1.5


def mostly_neighbors(rng):
    first = rng.randrange(200)
    word = {(first + rng.randrange(8)) % 200 for _ in range(rng.randint(1, 8))}
    return word | {rng.randrange(200)} if rng.random() < 0.2 else word


def at_random(rng):
    """Gives a map with most of the possible links."""
    return rng.sample(range(200), rng.randint(2, 5))


def cpu_seconds(rows, *options):
    before = resource.getrusage(resource.RUSAGE_CHILDREN).ru_utime
    run = program.run(rows, *options)
    assert "45,000 words, 200 meanings" in run.stdout and ("set aside" in run.stdout) == bool(options)
    return resource.getrusage(resource.RUSAGE_CHILDREN).ru_utime - before


for make_word in [mostly_neighbors, at_random]:
    for language_count in [300, 45_000]:
        rng = random.Random(1)
        rows = [f"l{at % language_count},w{at},{';'.join(f'm{m}' for m in make_word(rng))}" for at in range(45_000)]
        plain = cpu_seconds(rows)
        for min_need in ["1", "5", "50000"]:
            added = cpu_seconds(rows, "--min-need", min_need) - plain
            assert added < SECONDS, f"--min-need {min_need} added {added:.1f} s to {make_word.__name__} in {language_count} languages"
