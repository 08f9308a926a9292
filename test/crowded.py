#!/usr/bin/env python3
"""Links every two meanings, which leaves the marks ever less room."""
import itertools
import xml.etree.ElementTree as ET

import program
import rules
from drawing import Panel


def all_linked(meaning_count, language_count):
    pairs = itertools.combinations(range(1, meaning_count + 1), 2)
    return [f"l{language},w{a}-{b},m{a};m{b}" for a, b in pairs for language in range(language_count)]


def warned_count(rows, *options):
    _, warnings, files = program.draw(rows, *options)
    return rules.check_warning(warnings, Panel(ET.fromstring(files["network.svg"])))


assert warned_count(all_linked(45, 1)) > 0
assert program.run(all_linked(45, 1)).stderr == ""
assert warned_count(all_linked(30, 1)) == 0

# A number's circle is larger than a diamond, and grows with its digits.
assert warned_count(all_linked(20, 2)) > 0
assert warned_count(all_linked(12, 100)) > 0

# Links that are set aside have no marks, and lie under none.
assert warned_count(all_linked(45, 1), "--min-need", "2") == 0
assert 0 < warned_count(all_linked(20, 2) + all_linked(30, 1), "--min-need", "2") <= 190

rows = all_linked(20, 2)
plain = program.run(rows)
assert plain.stderr == "" and "190 links\n" in plain.stdout
panels, sheet = program.run(rows, "--out", "maps"), program.run(rows[::-1], "--sheet", "all.svg")
assert panels.stdout == sheet.stdout == plain.stdout
assert panels.stderr == sheet.stderr != ""

# The four kinds of warning come in one order, whatever that of the rows.
rows += ["l0,x,M1", "l0,?,m2", "l0,y,alone"]
options = ["--out", "maps", "--link", "alone; m2"]
warnings = program.run(rows, *options).stderr
assert warnings == program.run(rows[::-1], *options).stderr
assert [line.split()[2] for line in warnings.splitlines()] == ["skipped", "these", "--link", "the"], warnings
