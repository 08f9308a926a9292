"""Runs the built program, and checks the rules in NOTES.md against the files that it saves.

`languages` maps each language to its words, and each word to its set of meanings.
"""
import itertools
import math
import re
import xml.etree.ElementTree as ET

import program
from drawing import SVG, Box, Panel, area_of, distance, fills, is_dotted, is_inked, numbers, page_of, title, trace

# Positions are written to a tenth of a pixel.
ROUNDING = 0.2

CROWDING_WARNING = r"meanings: warning: the diamond or number of ([1-9][\d,]*) links? lies on another link, but the table is right\n"


def check(languages):
    """Returns the panel of the common network."""
    printed, warnings, files = program.draw(rows_of(languages))
    overview, *_ = check_pictures(files, warnings, languages)
    check_connections(overview, languages)
    check_table(printed, overview, languages)
    return overview


def check_pictures(files, warnings, languages):
    """Returns the panels, with the common network's first."""
    assert files.keys() == {f"{name}.svg" for name in ["network", "sheet", *languages]}

    overview = Panel(ET.fromstring(files["network.svg"]))
    check_network(overview, languages)
    check_nothing_is_in_the_way(overview)
    check_marks(overview, None)
    check_marks_are_apart(overview)
    check_warning(warnings, overview)
    panels = [overview]
    for language, words in sorted(languages.items()):
        panel = Panel(ET.fromstring(files[f"{language}.svg"]))
        panels.append(panel)
        assert panel.title == language
        assert panel.boxes == overview.boxes and panel.links == overview.links, f"rule 4: {language}"
        check_meanings_are_named(panel)
        check_outlines(panel, words)
        check_outlines_are_named(panel)
        check_legend(panel, words)
        check_faint_meanings(panel, overview, words)
        assert [mark.area for mark in panel.diamonds] == [mark.area for mark in overview.diamonds], language
        check_marks(panel, language)

    check_meanings_are_named(overview)
    for panel in panels:
        check_text_needs_no_background(panel)
    check_sheet(ET.fromstring(files["sheet.svg"]), panels)
    return panels


def check_row_order(languages, rng, *options):
    """Each meaning gets a row of its own, and the rows are shuffled."""
    rows = [f"{language},{form},{meaning}" for language, form, word in all_words(languages) for meaning in sorted(word)]
    rng.shuffle(rows)
    assert program.draw(rows, *options) == program.draw(rows_of(languages), *options), "rule 7"


def rows_of(languages):
    return [f"{language},{form},{';'.join(sorted(word))}" for language, form, word in all_words(languages)]


def all_words(languages):
    return [(language, form, word) for language, words in languages.items() for form, word in words.items()]


def patches_of(word, links):
    """Each patch is sorted, and they're in the order of their first meanings."""
    patches, left = [], set(word)
    while left:
        reached, waiting = set(), [min(left)]
        while waiting:
            at = waiting.pop()
            reached.add(at)
            waiting += [m for m in left - reached if frozenset((at, m)) in links]
        patches.append(sorted(reached))
        left -= reached
    return patches


def is_connected(word, links):
    return len(patches_of(word, links)) == 1


def gloss_of(word, links):
    return " | ".join("; ".join(patch) for patch in patches_of(word, links))


def check_connections(panel, languages):
    words = [word for _, _, word in all_words(languages)]
    assert all(is_connected(word, panel.links) for word in words), "rule 1"
    for ends in panel.links:
        others = panel.links.keys() - {ends}
        assert any(not is_connected(word, others) for word in words if ends <= word), f"rule 2: {ends} is spare"


def check_network(panel, languages):
    words = all_words(languages)
    assert panel.boxes.keys() == {meaning for _, _, word in words for meaning in word}
    widths = []
    for ends, link in panel.links.items():
        supporters = {language for language, _, word in words if ends <= word}
        expected = f"only {min(supporters)}" if len(supporters) == 1 else f"{len(supporters)} languages"
        assert link.support == expected, f"rule 3: {ends}"
        assert link.is_dashed == (len(supporters) == 1), f"rule 3: the dashes of {ends}"
        widths.append((len(supporters), link.width))

    # Close counts may round to one width, but twice the support has to show.
    for (support, width), (more, its_width) in itertools.combinations(sorted(set(widths)), 2):
        assert support < more and 1 <= width <= its_width and (width < its_width or more < 2 * support)


def check_table(printed, panel, languages):
    summary, *table = printed.splitlines()
    counts = [len(languages), len(all_words(languages)), len(panel.boxes), len(panel.links)]
    assert re.findall(r"\d[\d,]*", summary)[:4] == [f"{count:,}" for count in counts], summary

    rows = [re.split("  +", line.strip()) for line in table[2:]]
    listed = {frozenset((a, b)): note[0] if note else f"{count} languages" for count, a, b, *note in rows}
    assert len(rows) == len(listed) and listed == {ends: link.support for ends, link in panel.links.items()}
    assert all((count == "1") == bool(note) for count, _, _, *note in rows)


def check_nothing_is_in_the_way(panel):
    for a, b in itertools.combinations(panel.boxes, 2):
        assert not panel.boxes[a].overlaps(panel.boxes[b]), f"rule 6: {a} hides {b}"

    for ends, link in panel.links.items():
        extent = Box.around(link.line)
        assert panel.page.holds(extent), f"{ends} leaves the page"
        for meaning, box in panel.boxes.items():
            if meaning in ends:
                assert min(math.dist(box.center(), link.line[at]) for at in (0, -1)) < ROUNDING, f"{ends} misses {meaning}"
            else:
                assert not (box.overlaps(extent) and box.is_hit_by(link.line)), f"rule 6: {ends} runs through {meaning}"


def check_meanings_are_named(panel):
    for group in panel.of_class("meaning"):
        box, lines = panel.boxes[title(group)], group.findall(SVG + "text")
        assert panel.page.holds(box), title(group)
        own_layer = panel.elements.index(group)
        assert not any(layer > own_layer and area.overlaps(box) for area, layer in panel.covers), f"rule 6: {title(group)} is covered"
        assert " ".join(line.text for line in lines) == title(group)
        assert is_inked(group.get("fill")) and all(line.get("stroke") == "none" for line in lines), title(group)
        for line in lines:
            assert abs(float(line.get("x")) - box.center()[0]) < ROUNDING, title(group)
            assert box.top < float(line.get("y")) < box.bottom, title(group)


def check_text_needs_no_background(panel):
    """The viewer picks the font, so any letter may end up on the bare page. It has to be dark, or have a dark rim."""

    def letters(text):
        return [text.tag, text.text, *map(text.get, ["x", "y", "font-size", "font-weight", "text-anchor"])]

    for element in panel.elements:
        parts = list(element.iter())
        for under, text in zip([element, *parts], parts):
            if text.tag == SVG + "text" and not is_inked(text.get("fill", element.get("fill"))):
                has_rim = letters(under) == letters(text) and is_inked(under.get("stroke", "none")) and float(under.get("stroke-width")) >= 2
                assert has_rim, f"rule 16: {text.text} can't be read on the page in {panel.title}"


def marked_links(panel):
    """Pairs each mark with its link. Both are drawn in the same order."""
    lone = [link for link in panel.links.values() if link.support.startswith("only ")]
    shared = [link for link in panel.links.values() if not link.support.startswith("only ")]
    return list(zip(panel.diamonds, lone, strict=True)) + list(zip(panel.numbers, shared))


def check_marks(panel, language):
    """`language` is None for the common network, which alone has numbers."""
    assert len(panel.numbers) == (0 if language else len(panel.links) - len(panel.diamonds)), panel.title
    for mark, link in marked_links(panel):
        if link.support.startswith("only "):
            expected = "filled" if language is None or link.support == f"only {language}" else "hollow"
        else:
            expected = link.support.removesuffix(" languages")

        problem = f"rule 3: {mark} in {panel.title}"
        assert mark.shows == expected, problem
        assert distance(mark.area.center(), link.line) < 2 * ROUNDING, f"{problem} isn't on its link"
        assert min(mark.area.right - mark.area.left, mark.area.bottom - mark.area.top) >= 10, f"{problem} is too small"
        assert not any(layer > mark.layer and area.overlaps(mark.area) for area, layer in panel.covers), f"{problem} is hidden"


def check_marks_are_apart(panel):
    """No mark meets a meaning or another mark, or could be taken for another link's."""
    marked = marked_links(panel)
    for (a, _), (b, _) in itertools.combinations(marked, 2):
        assert not a.area.grown(-ROUNDING).overlaps(b.area), f"rule 3: {b} hides {a}"

    extents = [(link, Box.around(link.line)) for link in panel.links.values()]
    for mark, own in marked:
        assert panel.page.holds(mark.area), f"rule 3: {mark} is off the page"
        assert not any(box.overlaps(mark.area.grown(-ROUNDING)) for box in panel.boxes.values()), f"rule 3: a box meets {mark}"

        for link, extent in extents:
            is_near = link is not own and extent.overlaps(mark.area)
            assert not (is_near and distance(mark.area.center(), link.line) <= 2.5), f"rule 3: {mark} is on another link"


def check_warning(warnings, panel):
    """The warning counts the marks that reach another link, and there's no other. Returns the count."""
    found = re.fullmatch(CROWDING_WARNING, warnings)
    assert found or not warnings, warnings
    count = int(found[1].replace(",", "")) if found else 0

    extents = [(link, Box.around(link.line)) for link in panel.links.values()]
    gaps = []
    for mark, own in marked_links(panel):
        near = [link for link, extent in extents if link is not own and extent.overlaps(mark.area.grown(ROUNDING))]
        room = min((distance(mark.area.center(), link.line) for link in near), default=math.inf)
        gaps.append(room - (mark.area.right - mark.area.left) / 2)

    surely, perhaps = (sum(gap < limit for gap in gaps) for limit in (-ROUNDING, ROUNDING))
    assert surely <= count <= perhaps, f"rule 3: {surely} marks lie on another link, but the run warned of {count}"
    return count


def check_outlines(panel, words):
    paths = [(form, path) for path in panel.of_class("word") for form in title(path).split(", ")]
    patches = {form: patches_of(word, panel.links) for form, word in words.items()}
    outlined, colors = {}, {}
    for form, path in paths:
        assert is_dotted(path) == (len(patches[form]) > 1), f"rule 5: the border of {form} in {panel.title}"
        assert colors.setdefault(form, path.get("stroke")) == path.get("stroke"), f"the color of {form} in {panel.title}"
        assert path.get("fill-rule") == "evenodd"
        rings = trace(path.get("d"))
        extent = Box.around(point for ring in rings for point in ring)
        near = {meaning: box for meaning, box in panel.boxes.items() if box.overlaps(extent)}
        held = {meaning for meaning, box in near.items() if fills(rings, box.center())}
        outlined.setdefault(form, []).append(sorted(held))
        assert not any(box.is_hit_by(ring) for box in near.values() for ring in rings), f"rule 5: {form} cuts a box"

    assert {form: sorted(held) for form, held in outlined.items()} == patches, f"rule 5 in {panel.title}"


def check_outlines_are_named(panel):
    """The outlines are drawn from the largest down, and their tags in the opposite order."""
    for path, tag in zip(reversed(panel.of_class("word")), panel.of_class("tag"), strict=True):
        name, (rect, *_, text) = title(path), tag
        assert text.text == (name if len(name) <= 24 else name[:23] + "…"), f"{name} in {panel.title}"
        assert is_inked(path.get("stroke")) and rect.get("fill") == path.get("stroke"), name
        assert area_of(rect).is_hit_by(trace(path.get("d"))[0]), f"{name} isn't on its outline in {panel.title}"

        # A box may clip a tag that has no clear place, but not the middle of its letters.
        area = area_of(rect)
        middle = [(x, area.center()[1]) for x in (area.left, area.right)]
        assert not any(box.is_hit_by(middle) for box in panel.boxes.values()), f"a box hides {name} in {panel.title}"


def check_legend(panel, words):
    """Each word has one entry, in its outlines' color: its name in bold, and under that its patches."""
    [legend] = panel.of_class("legend")
    runs = [list(lines) for _, lines in itertools.groupby(legend, lambda line: line.get("font-weight"))]
    listed = [
        (" ".join(line.text for line in name), name[0].get("fill"), " ".join(line.text for line in gloss))
        for name, gloss in zip(runs[::2], runs[1::2], strict=True)
    ]
    outlined = {(title(path), path.get("stroke"), gloss_of(words[title(path).split(", ")[0]], panel.links)) for path in panel.of_class("word")}
    assert sorted(listed) == sorted(outlined), f"the legend of {panel.title}"

    places = sorted(numbers(line, "x y") for line in legend)
    map_bottom = max(box.bottom for box in panel.boxes.values())
    assert all(0 < x < panel.page.right and map_bottom < y < panel.page.bottom for x, y in places), panel.title
    for (x, y), (next_x, next_y) in zip(places, places[1:]):
        assert next_x - x >= 100 or next_y - y >= float(legend.get("font-size")), f"lines overlap in {panel.title}"


def check_faint_meanings(panel, overview, words):
    covered = set().union(*words.values())
    for group, common in zip(panel.of_class("meaning"), overview.of_class("meaning"), strict=True):
        assert (group.get("fill") == common.get("fill")) == (title(group) in covered), f"{title(group)} in {panel.title}"


def check_sheet(sheet, panels):
    """The sheet has the very shapes of each panel's own file, in a place of their own."""

    def shapes(elements):
        return [(each.tag, each.attrib, each.text) for element in elements for each in element.iter()]

    # Every file begins with its title and its background.
    page, taken = page_of(sheet), []
    for group, panel in zip(sheet[2:], panels, strict=True):
        frame, *drawn = group
        assert frame.get("fill") == "none" and group.keys() == ["transform"]
        assert shapes(drawn) == shapes(panel.elements[2:]), f"the sheet doesn't show {panel.title}"

        x, y = map(float, re.fullmatch(r"translate\((\S+) (\S+)\)", group.get("transform")).groups())
        area = Box(x, y, x + panel.page.right, y + panel.page.bottom)
        assert page.holds(area) and not any(area.overlaps(other) for other in taken), panel.title
        taken.append(area)
