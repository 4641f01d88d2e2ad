// One drag of a piece, and the place that it asks for.
import ./arrangement { Arrangement }
import ./geometry { Point, distance }
import ./piece { Piece }
import ./pull { pull_between }

pub type Carry {
  pub readonly pointer: Int,
  pub readonly before: Arrangement,
  pub readonly piece: Int,
  at: Point,
  pull: Point = Point.zero(),
}

// Picks up the nearest piece. One that's small can be taken from `reach` away from its middle.
pub fn Carry.start(before: Arrangement, pointer: Int, at: Point, reach: F64) -> Carry? {
  in_reach = List
    .filled_by(before.pieces.size, i => i)
    .filter(
      i => before.pieces[i].bodies()
        .any(body => distance(body.center, at) <= max(body.radius, reach))
    )
  piece = try in_reach.min_by(i => gap_to(before.pieces[i], at))
  Carry { pointer, before, piece, at }
}

fn gap_to(piece: Piece, spot: Point) -> F64 {
  piece.bodies().map(body => distance(body.center, spot) - body.radius).min()
    else panic("a piece has a body")
}

pub fn Carry.move_to(edit self, at: Point, is_fine: Bool) {
  @pull += pull_between(@at, at, is_fine)
  @at = at
}

pub fn Carry.wanted(self) -> Arrangement {
  var moved = copy @before
  moved.pieces[@piece].x += @pull.x.round().to_int_clamped()
  moved.pieces[@piece].y += @pull.y.round().to_int_clamped()
  moved
}
