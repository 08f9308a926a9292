// Outlines a word: a rounded band around its meanings and the links between them.
import ./atlas { Atlas, corner_radius }
import ./contour { Ring }
import ./geometry { Point, Rect, Segment, point }
import ./layout
import ./lexicon { Meaning }
import ./patches { Link }

// Where two parts meet, the corner is filled in, by up to a quarter of this.
const blend = 24.0

// Other boxes are at least `layout.clearance` from a word's parts, so this never reaches them.
pub const max_padding = layout.clearance - blend / 4.0 - 1.0
pub const min_padding = 8.0

// A hole is cut where the word's links run around meanings that it doesn't cover.
pub data Outline { outer: Ring, holes: List<Ring> }

pub fn Outline.encloses(self, at: Point) -> Bool {
  @outer.encloses(at) and not @holes.any(hole => hole.encloses(at))
}

// The meanings have to be connected by the atlas's links, as every patch's are.
pub fn around(atlas: Atlas, meanings: [Meaning], padding: F64) -> Outline {
  require min_padding <= padding <= max_padding

  skeleton = Skeleton.of(atlas, meanings)
  outer = contour.trace(skeleton.point_beside(), at => skeleton.distance(at) - padding)
  var outline = Outline { outer, holes: [] }
  for meaning, box in atlas.boxes {
    if not meanings.has(meaning) and outline.encloses(box.center) {
      outline.holes.push(contour.trace(box.center, at => skeleton.distance(at) - padding))
    }
  }

  outline
}

// A word's boxes, and the pieces of each link between them.
data Skeleton { boxes: List<Rect>, links: List<List<Segment>> }

fn Skeleton.of(atlas: Atlas, meanings: [Meaning]) -> Skeleton {
  var links = List<List<Segment>>()
  for at, a in meanings {
    for b in meanings[..at] {
      if atlas.roads.get(Link.between(a, b)) is some(road) { links.push(road.route.segments()) }
    }
  }

  Skeleton { boxes: meanings.map(meaning => atlas.boxes[meaning]), links }
}

// Returns a point that's level with the first box, and to the left of any outline.
fn Skeleton.point_beside(self) -> Point {
  bends = @links.flat_map(link => link.map(segment => segment.to))
  extent = Rect.around(@boxes.map(box => box.low()) + bends).grown(2.0 * layout.clearance)
  point(extent.low().x, @boxes[0].center.y)
}

// The distance to the nearest part, less a little where a second part is almost as near.
fn Skeleton.distance(self, at: Point) -> F64 {
  var nearest = Nearest {}
  for box in @boxes { nearest.add(box.rounded_distance(at, corner_radius)) }
  for link in @links {
    var distance = F64.infinity()
    for segment in link { distance = min(distance, segment.distance(at)) }
    nearest.add(distance)
  }

  closeness = max(1.0 - (nearest.second - nearest.first) / blend, 0.0)
  nearest.first - closeness * closeness * blend / 4.0
}

data Nearest { first: F64 = F64.infinity(), second: F64 = F64.infinity() }

fn Nearest.add(edit self, distance: F64) {
  @second = min(@second, max(@first, distance))
  @first = min(@first, distance)
}
