"""Puts a line's characters in the order that a viewer shows them, by Unicode's bidirectional algorithm.

It leaves out isolates, overrides and pairs of brackets.
"""
import itertools
import unicodedata

CONTROLS = "\u200e\u200f\u202a\u202b\u202c"
KNOWN_KINDS = {"L", "R", "AL", "EN", "AN", "ES", "CS", "NSM", "WS", "ON"}


def without_controls(text):
    return "".join(c for c in text if c not in CONTROLS)


def resolved(kinds, start, end, own):
    """Gives each character of a run L, R, EN or AN. The others are the directions around the run, and its own."""
    kinds, strong = [start, *kinds, end], start
    for at in range(1, len(kinds)):
        if kinds[at] == "NSM":
            kinds[at] = kinds[at - 1]
        if kinds[at] in ("L", "R", "AL"):
            strong = kinds[at]
        if kinds[at] == "EN" and strong == "AL":
            kinds[at] = "AN"

    for at in range(1, len(kinds) - 1):
        if kinds[at - 1] == kinds[at + 1] and (kinds[at - 1], kinds[at]) in [("EN", "ES"), ("EN", "CS"), ("AN", "CS")]:
            kinds[at] = kinds[at - 1]

    for at, kind in enumerate(kinds):
        if kind in ("L", "R", "AL"):
            kinds[at] = strong = "L" if kind == "L" else "R"
        elif kind == "EN" and strong == "L":
            kinds[at] = "L"

    sides = [{"L": "L", "R": "R", "EN": "R", "AN": "R"}.get(kind) for kind in kinds]
    for at in (at for at, side in enumerate(sides) if not side):
        before, after = next(filter(None, sides[at::-1])), next(filter(None, sides[at:]))
        kinds[at] = before if before == after else own
    return kinds[1:-1]


def order(line, is_right_to_left=False):
    """Returns the positions in `without_controls(line)`, from left to right."""
    stack, chars = [int(is_right_to_left)], []
    for c in line:
        kind = unicodedata.bidirectional(c)
        if kind in ("LRE", "RLE"):
            stack.append(stack[-1] + 1 | 1 if kind == "RLE" else stack[-1] + 2 & ~1)
        elif kind == "PDF":
            stack.pop()
        else:
            assert kind in KNOWN_KINDS, ascii(line)
            chars.append((stack[-1], kind, c))
    assert len(stack) == 1, f"a direction is left open: {line!a}"

    runs = [(level, list(run)) for level, run in itertools.groupby(chars, lambda char: char[0])]
    around, levels = [stack[0], *(level for level, _ in runs), stack[0]], []
    for (level, run), before, after in zip(runs, around, around[2:]):
        kinds = resolved([kind for _, kind, _ in run], *("LR"[max(level, other) % 2] for other in (before, after, level)))
        steps = {"L": 1, "R": 0, "EN": 1, "AN": 1} if level % 2 else {"L": 0, "R": 1, "EN": 2, "AN": 2}
        levels += [(level + steps[kind], c) for kind, (_, _, c) in zip(kinds, run)]

    places = itertools.count()
    shown = [(level, None if c in CONTROLS else next(places)) for level, c in levels]
    for least in range(max(level for level, _ in shown), 0, -1):
        groups = itertools.groupby(shown, lambda char: char[0] >= least)
        shown = [char for is_turned, run in groups for char in list(run)[:: -1 if is_turned else 1]]
    return [place for _, place in shown if place is not None]
