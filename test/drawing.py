"""Reads a saved panel as the shapes that a viewer would show. It knows nothing of the program's code."""
import functools
import math
import re
from typing import NamedTuple

SVG = "{http://www.w3.org/2000/svg}"

# Any other, such as transform or opacity, could move or hide a shape without this reader noticing.
KNOWN_ATTRIBUTES = set(
    """class d x y width height rx cx cy r fill fill-opacity fill-rule stroke stroke-width
    stroke-dasharray stroke-linecap stroke-linejoin font-size font-weight text-anchor""".split()
)
KNOWN_TAGS = {SVG + tag for tag in ("g", "path", "rect", "circle", "text", "title")}

CURVE_STEPS = 8


class Box(NamedTuple):
    left: float
    top: float
    right: float
    bottom: float

    @staticmethod
    def around(points):
        xs, ys = zip(*points)
        return Box(min(xs), min(ys), max(xs), max(ys))

    def center(self):
        return ((self.left + self.right) / 2, (self.top + self.bottom) / 2)

    def grown(self, margin):
        return Box(self.left - margin, self.top - margin, self.right + margin, self.bottom + margin)

    def holds(self, other):
        return self.left <= other.left and other.right <= self.right and self.top <= other.top and other.bottom <= self.bottom

    def overlaps(self, other):
        return self.left < other.right and other.left < self.right and self.top < other.bottom and other.top < self.bottom

    def is_hit_by(self, line):
        left, top, right, bottom = self
        for (x1, y1), (x2, y2) in zip(line, line[1:]):
            if (x1 > left or x2 > left) and (x1 < right or x2 < right) and (y1 > top or y2 > top) and (y1 < bottom or y2 < bottom):
                sides = [(x2 - x1) * (y - y1) - (y2 - y1) * (x - x1) for x in (left, right) for y in (top, bottom)]
                if min(sides) <= 0 <= max(sides):
                    return True
        return False


@functools.lru_cache(maxsize=4096)
def trace(path):
    """Returns the lines that path data draws, with each curve as short straight pieces."""
    lines, at = [], (0, 0)
    for command, numbers in re.findall(r"([A-Za-z])([^A-Za-z]*)", path):
        points = [tuple(map(float, pair.split(","))) for pair in numbers.split()]
        if command in "Zz":
            lines[-1].append(lines[-1][0])
        elif command == "Q":
            bend, end = points
            for t in (step / CURVE_STEPS for step in range(1, CURVE_STEPS + 1)):
                lines[-1].append(tuple((1 - t) ** 2 * a + 2 * t * (1 - t) * b + t**2 * c for a, b, c in zip(at, bend, end)))
        else:
            assert command in "MmLl", path
            if command in "Mm":
                lines.append([])
            for x, y in points:
                at = (x, y) if command.isupper() else (at[0] + x, at[1] + y)
                lines[-1].append(at)
        at = lines[-1][-1]
    return [line for line in lines if len(line) > 1]


def distance(point, line):
    def nearest(a, b):
        along = (b[0] - a[0], b[1] - a[1])
        share = ((point[0] - a[0]) * along[0] + (point[1] - a[1]) * along[1]) / (math.dist(a, b) ** 2 or 1)
        return [start + min(max(share, 0), 1) * step for start, step in zip(a, along)]

    return min(math.dist(point, nearest(a, b)) for a, b in zip(line, line[1:]))


def fills(rings, point):
    """Follows the even-odd rule."""
    x, y = point
    level = [(a, b) for ring in rings for a, b in zip(ring, ring[1:]) if (a[1] > y) != (b[1] > y)]
    return sum(x < x1 + (x2 - x1) * (y - y1) / (y2 - y1) for (x1, y1), (x2, y2) in level) % 2 == 1


def numbers(element, keys):
    return [float(element.get(key)) for key in keys.split()]


def title(element):
    return element.find(SVG + "title").text


def page_of(root):
    assert root.get("viewBox") == f"0 0 {root.get('width')} {root.get('height')}"
    return Box(0, 0, *numbers(root, "width height"))


def area_of(rect):
    x, y, width, height = (float(rect.get(key, 0)) for key in ("x", "y", "width", "height"))
    return Box(x, y, x + width, y + height)


def is_inked(color):
    """Whether it stands out from the white page."""
    return re.fullmatch("#[0-9a-f]{6}", color) and min(bytes.fromhex(color[1:])) < 0xC0


def is_dashed(path):
    pattern = path.get("stroke-dasharray", "none")
    return pattern != "none" and all(1 <= float(length) <= 10 for length in pattern.split())


def is_dotted(path):
    """A border has to be either solid or a row of round dots."""
    if path.get("stroke-dasharray") is None:
        return False
    (dot, gap), width = map(float, path.get("stroke-dasharray").split()), float(path.get("stroke-width"))
    assert path.get("stroke-linecap") == "round" and dot < 1 and width < gap < 3 * width
    return True


class Link(NamedTuple):
    line: list
    support: str
    width: float
    is_dashed: bool


class Mark(NamedTuple):
    """A diamond or a number on a link. `layer` is its place in the order of painting."""

    area: Box
    shows: str
    layer: int


class Panel:
    def __init__(self, root):
        self.elements = list(root)
        for element in (each for child in root for each in child.iter()):
            assert element.tag in KNOWN_TAGS and KNOWN_ATTRIBUTES.issuperset(element.keys()), element.attrib

        self.title = title(root)
        self.page = page_of(root)
        self.boxes = {title(group): area_of(group.find(SVG + "rect")) for group in self.of_class("meaning")}
        assert len(self.boxes) == len(self.of_class("meaning")), "a meaning is drawn twice"

        self.links = {}
        for path in self.of_class("link"):
            a, b, support = re.fullmatch(r"(.+) – (.+): (.+)", title(path)).groups()
            assert is_inked(path.get("stroke")) and path.get("fill") == "none"
            [line] = trace(path.get("d"))
            self.links[frozenset((a, b))] = Link(line, support, float(path.get("stroke-width")), is_dashed(path))
        assert len(self.links) == len(self.of_class("link")), "a link is drawn twice"

        # A cover is anything else that hides what was painted before it.
        self.diamonds, self.numbers, self.covers = [], [], []
        for layer, element in enumerate(self.elements):
            if element.get("class") == "mark":
                [shape] = trace(element.get("d"))
                assert is_inked(element.get("stroke")) and float(element.get("stroke-width")) >= 1
                self.diamonds.append(Mark(Box.around(shape), "filled" if is_inked(element.get("fill")) else "hollow", layer))
            elif element.tag == SVG + "circle":
                (x, y, radius), label = numbers(element, "cx cy r"), self.elements[layer + 1]
                assert math.dist((x, y), numbers(label, "x y")) < radius and is_inked(label.get("fill"))
                self.numbers.append(Mark(Box(x - radius, y - radius, x + radius, y + radius), label.text, layer))
            else:
                self.covers += [(area_of(rect), layer) for rect in element.iter(SVG + "rect")]

    def of_class(self, name):
        return [element for element in self.elements if element.get("class") == name]
