// Gives each meaning's box one position, which all the panels share.
import graph { UnionFind }
import random { Rng }
import ./geometry { Point, Rect, Segment, point }
import ./stress { Edge }

part tangles

// The space around a box that belongs to it. Outlines fit in there, and other links stay out.
pub const clearance = 30.0

// The least space between two boxes, which lets a link pass between them.
const gap = 2.0 * clearance + 4.0

// The usual space between two linked boxes.
const link_length = 96.0

// The searches for a tidy layout are shorter for a large network, to keep their time in bounds.
const effort = 100_000_000
const max_starts = 24
const max_nudges = 400

// Takes the size of each box. The result is the same on every run.
pub fn arrange(sizes: [Point], edges: [Edge]) -> List<Rect> {
  claim result.size == sizes.size

  var rng = random.new(1)
  var boxes = sizes.map(size => Rect { center: Point.zero(), half: size.scale(0.5) })
  groups = islands(sizes.size, edges)
  drawn = groups.map(island => {
    arrange_island(island.members.map(member => boxes[member]), island.edges, edit rng)
  })

  shifts = pack(drawn.map(island => Rect.around_all(island).grown(gap * 0.6)))
  for at, island in groups {
    for i, member in island.members { boxes[member].center = drawn[at][i].center + shifts[at] }
  }

  boxes
}

// A connected part of the network. Its edges are between positions in `members`.
data Island { members: List<Size> = [], edges: List<Edge> = [] }

// The largest comes first.
fn islands(node_count: Size, edges: [Edge]) -> List<Island> {
  var sets = UnionFind.new()
  for (a, b) in edges { _ = sets.union(a, b) }

  roots = sets.labels(node_count)
  var by_root = Map<Size, Island>(), positions = List<Size>()
  for node, root in roots {
    edit island = by_root.get_or_insert(root, Island {})
    positions.push(island.members.size)
    island.members.push(node)
  }

  for (a, b) in edges { by_root[roots[a]].edges.push((positions[a], positions[b])) }

  by_root.values().sorted_by(island => -island.members.size)
}

// Tries several random starts, and improves the least tangled.
fn arrange_island(boxes: [Rect], edges: [Edge], edit rng: Rng) -> List<Rect> {
  springs = stress.springs(boxes.size, edges)
  mean_half =
    point(boxes.sum(box => box.half.x), boxes.sum(box => box.half.y)).scale(1.0 / F64(boxes.size))

  // Where there are more links than meanings, they need more room to pass.
  density = max(F64(edges.size) / F64(boxes.size), 1.0)
  unit = (mean_half.scale(2.0) + point(link_length, link_length)).scale(density.sqrt())
  affordable = effort / (boxes.size + edges.size).pow(2)
  starts = List.filled_by((affordable / 100).clamp(1, max_starts), _ => {
    var placed = copy boxes
    for i, at in stress.place(boxes.size, springs, edit rng) { placed[i].center = at.times(unit) }
    spread(edit placed)
    placed
  })

  var best = starts.min_by(placed => tangle(placed, edges)) else panic("there's at least one start")
  untangle(edit best, edges, unit, min(affordable, max_nudges), edit rng)
  best
}

// Moves the boxes until all are a gap apart. Pushing alone can jam, so the whole also grows.
fn spread(edit boxes: List<Rect>) {
  while push_apart(edit boxes) {
    for edit box in boxes { box.center = box.center.scale(1.004) }
  }
}

// Returns whether any two boxes were too close.
fn push_apart(edit boxes: List<Rect>) -> Bool {
  var moved = false
  for a in 0..boxes.size {
    for b in 0..a {
      room = boxes[a].grown(gap)
      if not room.overlaps(boxes[b]) { continue }

      // Each goes a little more than half of the shorter way out.
      depth = room.overlap(boxes[b]).map(it => it / 2.0 + 1.0)
      away = (boxes[a].center - boxes[b].center).map(it => if it < 0.0 { -1.0 } else { 1.0 })
      shift = away.times(if depth.x < depth.y { point(depth.x, 0.0) } else { point(0.0, depth.y) })
      boxes[a].center += shift
      boxes[b].center -= shift
      moved = true
    }
  }

  moved
}

// Sets the areas out in rows, and returns how far each has to move.
fn pack(areas: [Rect]) -> List<Point> {
  var width = (2.0 * areas.sum(area => area.size().x * area.size().y)).sqrt()
  for area in areas { width = max(width, area.size().x) }

  var shifts = List<Point>(), corner = Point.zero(), bottom = 0.0
  for area in areas {
    if corner.x + area.size().x > width { corner = point(0.0, bottom) }
    shifts.push(corner - area.low())
    bottom = max(bottom, corner.y + area.size().y)
    corner.x += area.size().x
  }

  shifts
}
