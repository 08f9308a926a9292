// Measures how hard a layout is to follow, and moves single boxes to make it easier.
part of layout

// A box in a link's way bends the link, which is worse than a crossing.
const crossing_cost = 1
const obstacle_cost = 3

const tries_per_visit = 8

fn tangle(boxes: [Rect], edges: [Edge]) -> Int {
  edges.sum(edge => tangle_along(boxes, edges, edge))
}

fn tangle_along(boxes: [Rect], edges: [Edge], edge: Edge) -> Int {
  own = line(boxes, edge)
  var total = crossing_cost * edges.count(other => own.crosses(line(boxes, other)))
  for node in 0..boxes.size {
    if is_in_way(boxes, node, edge) { total += obstacle_cost }
  }

  total
}

fn line(boxes: [Rect], edge: Edge) -> Segment {
  Segment { from: boxes[edge.0].center, to: boxes[edge.1].center }
}

fn is_in_way(boxes: [Rect], node: Size, edge: Edge) -> Bool {
  not touches(edge, node) and line(boxes, edge).hits(boxes[node].grown(clearance))
}

fn touches(edge: Edge, node: Size) -> Bool { edge.0 == node or edge.1 == node }

// Tries `nudges` random moves for each box that's part of a tangle, and keeps those that help. The
// boxes stay a gap apart. `unit` is a link's usual length along each axis.
fn untangle(edit boxes: List<Rect>, edges: [Edge], unit: Point, nudges: Int, edit rng: Rng) {
  starts = boxes.map(box => box.center)
  for _ in 0..nudges / tries_per_visit {
    for node, start in starts {
      tangled = tangle_at(boxes, edges, node)
      if tangled == 0 and boxes[node].center == start { continue }

      var best = boxes[node].center, least = F64(tangled) + drift_cost(best - start, unit)
      for _ in 0..tries_per_visit {
        next = best + point(rng.normal(), rng.normal()).times(unit).scale(rng.float())
        boxes[node].center = next
        if is_crowded(boxes, node) { continue }
        cost = F64(tangle_at(boxes, edges, node)) + drift_cost(next - start, unit)
        if cost < least {
          best = next
          least = cost
        }
      }

      boxes[node].center = best
    }
  }
}

// The part of the tangle that depends on where this node is.
fn tangle_at(boxes: [Rect], edges: [Edge], node: Size) -> Int {
  edges.sum(edge => {
    if touches(edge, node) {
      tangle_along(boxes, edges, edge)
    } else if is_in_way(boxes, node, edge) {
      obstacle_cost
    } else {
      0
    }
  })
}

// Keeps a box near its first place, which reflects the shape of the whole network.
fn drift_cost(drift: Point, unit: Point) -> F64 { 0.5 * drift.over(unit).length_squared() }

fn is_crowded(boxes: [Rect], node: Size) -> Bool {
  room = boxes[node].grown(gap)
  for other, box in boxes {
    if other != node and room.overlaps(box) { return true }
  }

  false
}
