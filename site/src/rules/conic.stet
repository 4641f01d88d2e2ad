// The ellipse, parabola or hyperbola that a solved cushion is a piece of.
import ./board { Board }
import ./fan { Aim, Fan }
import ./geometry { Point, distance, heading }
import ./shot { trace_shot }

// At a distance r from the focus, in direction u, the curve has r = size / (1 - eccentricity · u).
pub data Conic { focus: Point, eccentricity: Point, size: F64 }

// It's none in the directions where a parabola or a hyperbola has run far out of the room.
pub fn Conic.point_toward(self, direction: Point) -> Point? {
  nearness = 1.0 - @eccentricity.dot(direction)
  radius = @size / nearness
  if 0.0 < radius < 5000.0 { @focus + direction * radius } else { none }
}

// One curve for each fan. Two bounces can share the work in many ways, so those levels have none.
pub fn conics_found(board: Board) -> List<Conic> {
  claim if board.level.bounces == 1 and board.is_solved() {
    result.size == board.level.fans.size
  } else {
    result.is_empty()
  }

  if board.level.bounces != 1 or not board.is_solved() { return [] }
  board.level.fans.map(fan => fit(board, fan))
}

// The fan and its pocket fix the foci, and the player's bounces choose the size. A pocket is wide,
// so they may stand a little off the curve.
fn fit(board: Board, fan: Fan) -> Conic {
  pocket = board.level.pockets.first_where(it => it.color == fan.color)
    else panic("a fan that scores has a pocket of its color")
  focus = pocket.disc.center
  bounces = fan.balls().map(ball => trace_shot(board.table, ball, 1).legs[0].end() - focus)
  eccentricity = eccentricity_for(fan.aim, focus, bounces)
  sizes = bounces.map(spot => spot.length() - eccentricity.dot(spot))
  Conic { focus, eccentricity, size: mean(sizes) }
}

// The bounces are measured from the focus. An ellipse keeps the sum of the distances to its foci,
// and a hyperbola their difference.
fn eccentricity_for(aim: Aim, focus: Point, bounces: [Point]) -> Point {
  match aim {
    :spreading(cue, _, _) =>
      (cue - focus) / mean(bounces.map(spot => spot.length() + distance(spot, cue - focus)))
    :parallel(_, _, angle) => -heading(angle)
    :converging(target, _, _, _) =>
      (target - focus) / mean(bounces.map(spot => spot.length() - distance(spot, target - focus)))
  }
}

fn mean(values: [F64]) -> F64 { values.sum(value => value) / F64(values.size) }
