// Hangs each word's name on its outline, where it hides the least.
import unicode
import ./atlas { Atlas }
import ./direction
import ./geometry { Point, Rect, Segment, point }
import ./lettering
import ./outlines { Outline }
import ./routes { Route }

pub const font_size = 13.0
const radius = 9.0
const breathing_room = 2.0

// How far a tag reaches in over its outline.
const bite = 2.5

// The legend has the rest of a longer name.
const max_columns = 24

// What it costs to cover each kind of thing. A tag at the top of its outline is otherwise free.
// A tag that meets a meaning goes under it and can't be read, so that's the last resort. If
// only the letters past its label would, that counts as covering text.
const meaning_cost = 1_000_000.0
const text_cost = 1000.0
const link_cost = 30.0
const outline_cost = 6.0

pub data Tag { text: Text, area: Rect }

// Takes a name for each outline.
pub fn place(atlas: Atlas, names: [Text], outlines: [Outline]) -> List<Tag> {
  require names.size == outlines.size

  marks = atlas.roads.map((_, road) => Rect { ..road.mark, half: point(5.0, 5.0) })
  links = atlas.roads.values().flat_map(road => road.route.segments())
  borders = outlines.map(outline => Border {
    extent: Rect.around(outline.outer.points),
    sides: outline.outer.sides(),
  })

  var texts = marks, tags = List<Tag>()
  for at, outline in outlines {
    text = direction.mended([unicode.truncate(names[at], max_columns)])[0]
    half = point(max(lettering.bold_width(text, font_size) / 2.0 + 5.0, radius), radius)

    // Letters that run past the label need room too.
    reach = half + point(lettering.overrun(text, font_size) / 2.0, 0.0)

    // Only what's near can be in the way.
    near = borders[at].extent.grown(2.0 * reach.x)
    near_boxes = atlas.boxes.filter(box => box.overlaps(near))
    near_texts = texts.filter(rect => rect.overlaps(near))
    near_links = links.filter(link => link.hits(near))
    var choices = spots(outline, half, Rect { ..atlas.frame, half: atlas.frame.half - reach })
    for edit spot in choices {
      room = Rect { ..spot.area, half: reach }.grown(breathing_room)
      label_room = spot.area.grown(breathing_room)
      met = near_boxes.filter(box => box.overlaps(room))
      spot.cost += met.sum(box => if box.overlaps(label_room) { meaning_cost } else { text_cost })
      spot.cost += text_cost * F64(near_texts.count(rect => rect.overlaps(room)))
      spot.cost += link_cost * F64(near_links.count(link => link.hits(room)))
    }

    area = cheapest(choices, borders, own: at)
    texts.push(Rect { ..area, half: reach })
    tags.push(Tag { text, area })
  }

  tags
}

data Border { extent: Rect, sides: List<Segment> }

fn Border.hits(self, area: Rect) -> Bool {
  @extent.overlaps(area) and @sides.any(side => side.hits(area))
}

// Adds the cost of covering other outlines. That's slow, so it stops when no spot left can win.
fn cheapest(choices: [Spot], borders: [Border], own: Size) -> Rect {
  var best = Spot { ..choices[0], cost: F64.infinity() }
  for spot in choices.sorted_by(choice => choice.cost) {
    if spot.cost >= best.cost { break }
    var cost = spot.cost
    for at, border in borders {
      if at != own and border.hits(spot.area.grown(breathing_room)) { cost += outline_cost }
    }

    if cost < best.cost { best = Spot { ..spot, cost } }
  }

  best.area
}

data Spot { area: Rect, cost: F64 }

// Returns places all around the outside of the outline, where a tag would just bite into it. Their
// centers are within `limits`.
fn spots(outline: Outline, half: Point, limits: Rect) -> List<Spot> {
  length = outline.outer.sides().sum(side => side.length())
  steps = Route { points: outline.outer.points }.steps(max(length / 80.0, 6.0))
  middle = Rect.around(steps).center
  List.filled_by(steps.size - 2, at => {
    // Outer edges are traced so that this points out.
    outward = (steps[at] - steps[at + 2]).perpendicular().normalize_or_zero()

    // Above or below, the tag touches with its middle, and at the side with its end.
    slide = point((2.0 * outward.x).clamp(-1.0, 1.0) * (half.x - radius), 0.0)
    center = steps[at + 1] + outward.scale(radius - bite) + slide
    Spot {
      area: Rect { center: center.max(limits.low()).min(limits.high()), half },
      cost: 1.0 + outward.y + 2.0 * outward.x.abs() + (center.x - middle.x).abs() / 100.0,
    }
  })
}
