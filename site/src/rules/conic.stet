// The ellipse, parabola or hyperbola that a solved cushion is a piece of.
import ./board { Board }
import ./fan { Aim, Fan }
import ./geometry { Point, Ray, distance, distance_to_segment, heading, point }
import ./shot { trace_shot }

// A hyperbola whose axis has no length is a straight line, which a Conic can only come close to.
const flattest_axis = 1e-6

// A curve of less than this size has no width to draw. Its bounce is in line with both foci.
const least_size = 1e-7

// At a distance r from the focus, in direction u, the curve has r = size / (1 - eccentricity · u).
pub data Conic { focus: Point, eccentricity: Point, size: F64 }

// It's none in the directions where a parabola or a hyperbola has run far out of the room.
pub fn Conic.point_toward(self, direction: Point) -> Point? {
  nearness = 1.0 - @eccentricity.dot(direction)
  radius = @size / nearness
  if 0.0 < radius < 5000.0 { @focus + direction * radius } else { none }
}

// The line to draw, which goes this share of the way round the focus.
pub fn Conic.line(self, share: F64) -> List<Point> {
  // The sweep starts in the gap of an open curve, so that the curve comes out as one line.
  opening = @eccentricity * @size.sign()
  start = opening.y.atan2(opening.x).to_degrees()
  angles = List.filled_by(361, step => start + F64(step) * share)
  angles.flat_map(angle => @points_up_to(angle, max(angle - share, start), 12))
}

// The point at one angle, after any that are needed since the angle before. A thin curve can have
// most of its length within one degree.
fn Conic.points_up_to(self, angle: F64, before: F64, splits: Int) -> List<Point> {
  halfway = (before + angle) / 2.0
  spots = [before, halfway, angle].map(it => @point_toward(heading(it)))
  is_straight = match spots {
    [some(from), some(middle), some(to)] => distance_to_segment(middle, from, to) < 0.02
    else => spots.all(spot => spot is none)
  }

  if is_straight or splits == 0 {
    return if spots[2] is some(last) { [last] } else { [] }
  }

  @points_up_to(halfway, before, splits - 1) + @points_up_to(angle, halfway, splits - 1)
}

// One curve for each fan. Two bounces can share the work in many ways, so those levels have none.
pub fn conics_found(board: Board) -> List<Conic> {
  claim if board.level.bounces == 1 and board.is_solved() {
    result.size == board.level.fans.size
  } else {
    result.is_empty()
  }

  if board.level.bounces != 1 or not board.is_solved() { return [] }
  board.level.fans.map(fan => fit(board, fan))
}

// The fan and its pocket fix the foci. Each bounce lies on one curve with those foci, and this is
// the middle one of them.
fn fit(board: Board, fan: Fan) -> Conic {
  pocket = board.level.pockets.first_where(it => it.color == fan.color)
    else panic("a fan that scores has a pocket of its color")
  focus = pocket.disc.center
  legs = fan.balls().map(ball => trace_shot(board.table, ball, 1).legs[0])
  arrivals = legs.map(leg => Ray { ..leg.ray, from: leg.end() })
  middle = arrivals.sorted_by(it => axis_through(it, fan.aim, focus))[arrivals.size / 2]
  curve = curve_through(middle, fan.aim, focus)
  if curve.size.abs() >= least_size { return curve }

  // The curve that passes a tenth of a unit to one side looks the same, and can be drawn.
  beside = middle.from + point(-curve.eccentricity.y, curve.eccentricity.x) * 0.1
  curve_through(Ray { ..middle, from: beside }, fan.aim, focus)
}

// An arrival starts at a bounce, and points the way that the ball was going.
fn curve_through(arrival: Ray, aim: Aim, focus: Point) -> Conic {
  axis = axis_through(arrival, aim, focus)
  eccentricity = match aim {
    :parallel(_, _, angle) => -heading(angle)
    :spreading(other, _, _) | :converging(other, _, _, _) =>
      (other - focus) / (if axis.abs() < flattest_axis { flattest_axis } else { axis })
  }

  spot = arrival.from - focus
  Conic { focus, eccentricity, size: spot.length() - eccentricity.dot(spot) }
}

// What stays the same along a curve. An ellipse keeps the sum of the distances to its foci, and a
// hyperbola their difference. A parabola's other focus is infinitely far back along the shots.
fn axis_through(arrival: Ray, aim: Aim, focus: Point) -> F64 {
  distance(arrival.from, focus) + match aim {
    :parallel(_, _, _) => -arrival.travel_to(focus)
    :spreading(cue, _, _) => distance(arrival.from, cue)

    // Shots that pass through their target spread from it, and so have an ellipse.
    :converging(target, _, _, _) =>
      distance(arrival.from, target).copysign(-arrival.travel_to(target))
  }
}
