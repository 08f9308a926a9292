// Hangs each word's name on its outline, where it hides the least.
import ./atlas { Atlas }
import ./direction
import ./geometry { Point, Rect, Segment, point }
import ./lettering
import ./outlines { Outline }
import ./routes { Route }

pub const font_size = 13.0
const radius = 9.0
const breathing_room = 2.0

// How far a tag reaches in over its outline.
const bite = 2.5

// The legend has the rest of a longer name.
const max_columns = 24

// What it costs to cover each kind of thing. A tag at the top of its outline is otherwise free.
// A tag that meets a meaning goes under it and can't be read, so that's the last resort. If
// only the letters past its label would, that counts as covering text.
const meaning_cost = 1_000_000.0
const text_cost = 1000.0
const link_cost = 30.0
const outline_cost = 6.0

pub data Tag { text: Text, area: Rect }

// Takes a name for each outline.
pub fn place(atlas: Atlas, names: [Text], outlines: [Outline]) -> List<Tag> {
  require names.size == outlines.size

  borders = outlines.map(outline => Border {
    extent: Rect.around(outline.outer.points),
    sides: outline.outer.sides(),
  })

  var obstacles = Obstacles.on(atlas), tags = List<Tag>()
  for at, outline in outlines {
    label = Label.of(names[at])

    // Only what's near can be in the way.
    near = obstacles.within(borders[at].extent.grown(2.0 * label.reach.x))
    limits = Rect { ..atlas.frame, half: atlas.frame.half - label.reach }
    var choices = spots(outline, label.half, limits)
    for edit spot in choices { near.add_costs(edit spot, label) }

    area = cheapest(choices, borders, own: at)
    obstacles.texts.push(label.letters_at(area.center))
    tags.push(Tag { text: label.text, area })
  }

  tags
}

// A tag that has no place yet. `half` is half the size of its colored label, and `reach` is half of
// the room that its letters may take, which is more if they're wide.
data Label { text: Text, half: Point, reach: Point }

fn Label.of(name: Str) -> Label {
  text = direction.truncated(name, max_columns)
  half = point(max(lettering.bold_width(text, font_size) / 2.0 + 5.0, radius), radius)
  Label { text, half, reach: half + point(lettering.overrun(text, font_size) / 2.0, 0.0) }
}

fn Label.letters_at(self, center: Point) -> Rect { Rect { center, half: @reach } }

// What a tag shouldn't cover, apart from outlines. `texts` has the links' marks and earlier tags.
data Obstacles { boxes: List<Rect>, texts: List<Rect>, links: List<Segment> }

fn Obstacles.on(atlas: Atlas) -> Obstacles {
  Obstacles {
    boxes: atlas.boxes,
    texts: atlas.roads.map((_, road) => Rect { ..road.mark, half: point(5.0, 5.0) }),
    links: atlas.roads.values().flat_map(road => road.route.segments()),
  }
}

fn Obstacles.within(self, area: Rect) -> Obstacles {
  Obstacles {
    boxes: @boxes.filter(box => box.overlaps(area)),
    texts: @texts.filter(rect => rect.overlaps(area)),
    links: @links.filter(link => link.hits(area)),
  }
}

// Adds the cost of what the label would cover at this spot.
fn Obstacles.add_costs(self, edit spot: Spot, label: Label) {
  room = label.letters_at(spot.area.center).grown(breathing_room)
  label_room = spot.area.grown(breathing_room)
  met = @boxes.filter(box => box.overlaps(room))
  spot.cost += met.sum(box => if box.overlaps(label_room) { meaning_cost } else { text_cost })
  spot.cost += text_cost * F64(@texts.count(rect => rect.overlaps(room)))
  spot.cost += link_cost * F64(@links.count(link => link.hits(room)))
}

data Border { extent: Rect, sides: List<Segment> }

fn Border.hits(self, area: Rect) -> Bool {
  @extent.overlaps(area) and @sides.any(side => side.hits(area))
}

// Adds the cost of covering other outlines. That's slow, so it stops when no spot left can win.
fn cheapest(choices: [Spot], borders: [Border], own: Size) -> Rect {
  var best = Spot { ..choices[0], cost: F64.infinity() }
  for spot in choices.sorted_by(choice => choice.cost) {
    if spot.cost >= best.cost { break }
    var cost = spot.cost
    for at, border in borders {
      if at != own and border.hits(spot.area.grown(breathing_room)) { cost += outline_cost }
    }

    if cost < best.cost { best = Spot { ..spot, cost } }
  }

  best.area
}

data Spot { area: Rect, cost: F64 }

// Returns places all around the outside of the outline, where a tag would just bite into it. Their
// centers are within `limits`.
fn spots(outline: Outline, half: Point, limits: Rect) -> List<Spot> {
  length = outline.outer.sides().sum(side => side.length())
  steps = Route { points: outline.outer.points }.steps(max(length / 80.0, 6.0))
  middle = Rect.around(steps).center
  List.filled_by(steps.size - 2, at => {
    // Outer edges are traced so that this points out.
    outward = (steps[at] - steps[at + 2]).perpendicular().normalize_or_zero()

    // Above or below, the tag touches with its middle, and at the side with its end.
    slide = point((2.0 * outward.x).clamp(-1.0, 1.0) * (half.x - radius), 0.0)
    center = steps[at + 1] + outward.scale(radius - bite) + slide
    Spot {
      area: Rect { center: center.max(limits.low()).min(limits.high()), half },
      cost: 1.0 + outward.y + 2.0 * outward.x.abs() + (center.x - middle.x).abs() / 100.0,
    }
  })
}
