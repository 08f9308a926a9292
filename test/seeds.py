"""Repeats a check on random lists.

To search further, give a range of seeds to a script that uses this: PROGRAM=tmp/main test/tangled.py 1000 3000
"""
import sys


def check_each(check, usual_seeds):
    """Returns what the check returned for each seed. A failure names its seed."""
    results = []
    for seed in range(*map(int, sys.argv[1:])) if sys.argv[1:] else usual_seeds:
        try:
            results.append(check(seed))
        except AssertionError as error:
            raise AssertionError(f"with seed {seed}") from error
    return results
