// Takes each link's corners and support. Each has two meanings of its own.
fn roads_along(links: [(List<Point>, Size)]) -> List<Road> {
  List.filled_by(links.size, at => {
    Road((Size(2 * at), Size(2 * at + 1)), links[at].1, Route { points: links[at].0 })
  })
}

// Puts a small box at each end of each link, and bends none.
fn placed(links: [(List<Point>, Size)]) -> List<Point> {
  ends = links.flat_map(((corners, _)) => [corners[0], corners[corners.size - 1]])
  boxes = ends.map(center => Rect { center, half: point(0.0, 0.0) })
  var page = Page.of(boxes, roads_along(links))
  page.place_marks()
  page.roads.map(road => road.mark.center)
}

// Takes a place for each link's mark.
fn crowded_count(links: [(List<Point>, Size)], places: [Point]) -> Int {
  var marked = roads_along(links)
  for at, edit road in marked { road.mark.center = places[at] }
  Page.of([], marked).count_crowded()
}

const level: List<Point> = [point(0.0, 0.0), point(200.0, 0.0)]

fn upright(x: F64) -> List<Point> { [point(x, -50.0), point(x, 500.0)] }

test "a mark moves away from a crossing" {
  expect placed([(level, 1)])[0] == point(100.0, 0.0)
  expect placed([(level, 1), (upright(100.0), 1)])[0] == point(80.0, 0.0)
}

test "a mark at a bend is on the curve, and not at the corner that the curve cuts off" {
  bent: List<Point> = [point(0.0, 0.0), point(100.0, 0.0), point(100.0, 100.0)]
  expect (placed([(bent, 1)])[0] - point(97.0, 3.0)).length() < 2.0
}

test "where crossings leave little room, a mark goes halfway between two of them" {
  crossings = List.filled_by(11, at => (upright(F64(at) * 20.0), Size(1)))
  expect placed([(level, Size(1))] + crossings)[0] == point(10.0, 0.0)
}

test "marks on links that run together don't hide each other, however large they are" {
  (support, least_space) = each((Size(1), 18.0), (Size(100), 30.0))
  xs = placed(List.filled(3, (level, support))).map(at => at.x).sorted_by(x => x)
  expect xs[1] - xs[0] >= least_space and xs[2] - xs[1] >= least_space
}

test "a mark is crowded if another link runs under it, wherever it is and however large" {
  (support, reach) = each((Size(1), 6.0), (Size(2), 9.0), (Size(10), 12.0), (Size(1_000), 18.0))
  side = each(-1.0, 1.0)
  for x in 0..100 {
    for (gap, expected) in [(0.0, 1), (reach - 0.5, 1), (reach + 0.5, 0)] {
      other = upright(F64(x) + side * gap)
      expect crowded_count([(level, support), (other, 1)], [point(F64(x), 0.0), other[1]])
        == expected
    }
  }
}

test "a mark that lies on several other links counts once" {
  links = [level, upright(99.0), upright(101.0)].map(corners => (corners, Size(1)))
  expect crowded_count(links, [point(100.0, 0.0), point(99.0, 300.0), point(101.0, 400.0)]) == 3
}
