#!/usr/bin/env python3
"""Checks the rules on lists whose words join meanings at random, so that links have to cross and bend."""
import random

import rules
import seeds

# The last two leave a word's name and a link's mark hardly any room.
SEEDS = [*range(100), 1589, 3368]


def make_languages(seed):
    rng = random.Random(seed)
    endings = ["", "", " with a long name", " " + "w" * 20]
    meanings = [f"m{i}{rng.choice(endings)}" for i in range(rng.randint(4, rng.choice([12, 45])))]
    language_count, languages = rng.choice([1, 2, 5, 15]), {}
    for number in range(rng.randint(2, 3 * len(meanings))):
        word = set(rng.sample(meanings, rng.choice([1, 2, 2, 2, 3, 4])))
        form = f"w{number}" + "a" * rng.choice([0, 3, 6, 18])

        # Most words are one language's own, and a few are shared by many.
        for _ in range(rng.choice([1, 1, 1, 1, 1, 1, 2, 20])):
            languages.setdefault(f"l{rng.randrange(language_count)}", {})[form] = word
    return languages


def make_crowded_language(seed, most_meanings, most_words):
    """Long words for a few meanings leave little room for their names."""
    rng = random.Random(seed)
    meanings = "abcdefghi"[: rng.randint(3, most_meanings)]
    words = [set(rng.sample(meanings, rng.choice([1, 2, 2, 3]))) for _ in range(rng.randint(4, most_words))]
    return {f"a rather long word for {''.join(sorted(word))}": word for word in words}


def check(seed):
    """Returns the number of links that were bent."""
    rules.check({"crowded": make_crowded_language(seed, 5, 14)})
    rules.check({"crowded": make_crowded_language(seed, 9, 40)})
    languages = make_languages(seed)
    overview = rules.check(languages)
    rules.check_row_order(languages, random.Random(seed))
    return sum(len(link.line) > 2 for link in overview.links.values())


assert sum(seeds.check_each(check, SEEDS)) > 0, "no link had a box in its way"
