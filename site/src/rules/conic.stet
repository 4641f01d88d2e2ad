// The ellipse, parabola or hyperbola that a solved cushion is a piece of.
import ./board { Board }
import ./fan { Aim, Fan }
import ./geometry { Point, distance, heading }
import ./shot { Leg, trace_shot }

// A hyperbola whose axis has no length is a straight line, which a Conic can only come close to.
const flattest_axis = 1e-6

// At a distance r from the focus, in direction u, the curve has r = size / (1 - eccentricity · u).
pub data Conic { focus: Point, eccentricity: Point, size: F64 }

// It's none in the directions where a parabola or a hyperbola has run far out of the room.
pub fn Conic.point_toward(self, direction: Point) -> Point? {
  nearness = 1.0 - @eccentricity.dot(direction)
  radius = @size / nearness
  if 0.0 < radius < 5000.0 { @focus + direction * radius } else { none }
}

// One curve for each fan. Two bounces can share the work in many ways, so those levels have none.
pub fn conics_found(board: Board) -> List<Conic> {
  claim if board.level.bounces == 1 and board.is_solved() {
    result.size == board.level.fans.size
  } else {
    result.is_empty()
  }

  if board.level.bounces != 1 or not board.is_solved() { return [] }
  board.level.fans.map(fan => fit(board, fan))
}

// The fan and its pocket fix the foci, and the player's bounces choose the size. A pocket is wide,
// so they may stand a little off the curve.
fn fit(board: Board, fan: Fan) -> Conic {
  pocket = board.level.pockets.first_where(it => it.color == fan.color)
    else panic("a fan that scores has a pocket of its color")
  focus = pocket.disc.center
  legs = fan.balls().map(ball => trace_shot(board.table, ball, 1).legs[0])
  bounces = legs.map(leg => leg.end() - focus)
  eccentricity = eccentricity_for(fan.aim, focus, legs)
  sizes = bounces.map(spot => spot.length() - eccentricity.dot(spot))
  Conic { focus, eccentricity, size: mean(sizes) }
}

// Each leg runs from a cue to its bounce. An ellipse keeps the sum of the distances to its foci,
// and a hyperbola their difference.
fn eccentricity_for(aim: Aim, focus: Point, legs: [Leg]) -> Point {
  match aim {
    :spreading(cue, _, _) =>
      (cue - focus) / mean(legs.map(leg => distance(leg.end(), focus) + leg.length))
    :parallel(_, _, angle) => -heading(angle)
    :converging(target, range, _, _) => {
      // Shots that pass through their target spread from it, and so have an ellipse.
      axis = mean(legs.map(leg => distance(leg.end(), focus) + leg.length - range))
      (target - focus) / (if axis.abs() < flattest_axis { flattest_axis } else { axis })
    }
  }
}

fn mean(values: [F64]) -> F64 { values.sum(value => value) / F64(values.size) }
