// The table's whole edge: a closed spline that runs clockwise through a list of nodes.
import ./curve { Curve }
import ./geometry { Point, Polygon, Ray, point }

// Each round at least halves the error in the spline's velocities.
const smoothing_rounds = 40

pub data Node { at: Point, is_corner: Bool = false }

// Curve i runs from node i to the next.
pub data Outline { curves: List<Curve> }

// The edge is straight between two corners, and otherwise bends as a thin strip of wood would.
pub fn Outline.through(nodes: [Node]) -> Outline {
  velocities = smooth_velocities(nodes)
  Outline {
    curves: List.filled_by(nodes.size, i => {
      next = (i + 1) % nodes.size
      (leaving, arriving) = end_velocities(nodes, velocities, i, next)
      (start, end) = (nodes[i].at, nodes[next].at)
      Curve { start, start_control: start + leaving / 3.0, end_control: end - arriving / 3.0, end }
    }),
  }
}

// Finds the velocity at each node that gives the curves on its two sides the same curvature.
fn smooth_velocities(nodes: [Node]) -> List<Point> {
  var velocities = List.filled(nodes.size, point(0, 0))
  for _ in 0..smoothing_rounds {
    for i, node in nodes {
      if node.is_corner { continue }
      (previous, next) = ((i + nodes.size - 1) % nodes.size, (i + 1) % nodes.size)
      (before, _) = end_velocities(nodes, velocities, previous, i)
      (_, after) = end_velocities(nodes, velocities, i, next)
      velocities[i] = ((nodes[next].at - nodes[previous].at) * 3.0 - before - after) / 4.0
    }
  }

  velocities
}

// The velocities at the two ends of one curve. A curve with a corner at one end is a parabola.
fn end_velocities(nodes: [Node], velocities: [Point], from: Int, to: Int) -> (Point, Point) {
  chord = nodes[to].at - nodes[from].at
  match (nodes[from].is_corner, nodes[to].is_corner) {
    (true, true) => (chord, chord)
    (true, false) => (chord * 2.0 - velocities[to], velocities[to])
    (false, true) => (velocities[from], chord * 2.0 - velocities[from])
    (false, false) => (velocities[from], velocities[to])
  }
}

pub data Contact { travel: F64, tangent: Point }

// Where a ray that starts on the table first meets the cushion.
pub fn Outline.contact(self, ray: Ray) -> Contact? {
  // It's the nearest of the crossings ahead, and the tangent is the curve's at that spot.
  claim if result is some(found) {
    found.travel > 0.0 and any curve in @curves {
      any t in curve.exits(ray) {
        identical(found, Contact { travel: ray.travel_to(curve.at(t)), tangent: curve.tangent(t) })
      }
    }
  }

  claim every curve in @curves {
    every t in curve.exits(ray) {
      if ray.travel_to(curve.at(t)) > 0.0 {
        result is some(found) and found.travel <= ray.travel_to(curve.at(t))
      }
    }
  }

  var contacts = List<Contact>()
  for i, curve in @curves {
    invariant every done in @curves[..i] { lists_all(contacts, ray, done, done.exits(ray)) }

    exits = curve.exits(ray)
    for j, t in exits {
      invariant lists_all(contacts, ray, curve, exits[..j])

      travel = ray.travel_to(curve.at(t))
      if travel > 0.0 { contacts.push(Contact { travel, tangent: curve.tangent(t) }) }
    }
  }

  contacts.min_by(contact => contact.travel)
}

spec fn lists_all(contacts: [Contact], ray: Ray, curve: Curve, exits: [F64]) -> Bool {
  every t in exits {
    if ray.travel_to(curve.at(t)) > 0.0 {
      any contact in contacts { contact.travel == ray.travel_to(curve.at(t)) }
    }
  }
}

// A close likeness, for measuring the room round obstacles. Balls never bounce off it.
pub fn Outline.polygon(self) -> Polygon {
  Polygon { corners: @curves.flat_map(curve => List.filled_by(12, i => curve.at(F64(i) / 12.0))) }
}
