// Places the nodes of a connected graph so that the distance between any two is close to the number
// of links between them. It follows Zheng, Pawar and Goodman, "Graph Drawing by Stochastic Gradient
// Descent" (2018).
import graph { Network }
import random { Rng }
import ./geometry { Point, point }

const rounds = 30
const last_step = 0.05

pub type Edge = (Size, Size)

// Wants two nodes to be `hops` apart.
pub data Spring { a: Size, b: Size, hops: F64 }

pub fn springs(node_count: Size, edges: [Edge]) -> List<Spring> {
  network = Network.undirected(node_count, edges.map(((a, b)) => (Int(a), Int(b))))
    else panic("edges join nodes of the graph")
  lengths = List.filled(edges.size, u32(1))
  var all = List<Spring>()
  for a in 0..node_count {
    paths = network.shortest_paths([a], lengths)
    for b in 0..a {
      all.push(Spring { a, b, hops: F64(paths.cost(b) else panic("the graph is connected")) })
    }
  }

  all
}

// Returns positions in which a link is about 1 long, and the graph's longest extent is horizontal.
pub fn place(node_count: Size, take all: List<Spring>, edit rng: Rng) -> List<Point> {
  var points = List.filled_by(node_count, _ => point(rng.float(), rng.float()))
  longest = all.max_by(spring => spring.hops) else return points

  // For several rounds even the weakest spring gets its way entirely, and then the steps shrink.
  // The paper shrinks them at once, which can leave a small graph that started flat half unfolded.
  var step = 10.0 * longest.hops * longest.hops
  cooling = (last_step / step).pow(1.0 / F64(rounds - 1))
  for _ in 0..rounds {
    rng.shuffle(edit all)
    for spring in all {
      apart = points[spring.a] - points[spring.b]
      error = apart - apart.normalize_or_zero().scale(spring.hops)
      shift = error.scale(min(step / (spring.hops * spring.hops), 1.0) / 2.0)
      points[spring.a] -= shift
      points[spring.b] += shift
    }

    step *= cooling
  }

  leveled(points)
}

// Centers the points, and turns their principal axis to the horizontal.
fn leveled(points: [Point]) -> List<Point> {
  center = point(points.sum(at => at.x), points.sum(at => at.y)).scale(1.0 / F64(points.size))
  centered = points.map(at => at - center)
  covariance = centered.sum(at => at.x * at.y)
  angle = (2.0 * covariance).atan2(centered.sum(at => at.x * at.x - at.y * at.y)) / 2.0
  centered.map(at => at.rotate(point(angle.cos(), -angle.sin())))
}
