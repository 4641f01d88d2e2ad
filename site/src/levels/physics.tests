// Checks the shots on randomly bent tables against a slow, plain model of the cushion: a chain of
// very short straight lines.
import ../rules/board { Board }
import ../rules/geometry { Point, Polygon, distance, distance_to_segment }
import ../rules/shot { Leg }
import ./catalog { levels }

fn bent_board(number: u8, shares: [u8; 12]) -> Board {
  var board = Board(levels[Int(number) % levels.size])
  knots = copy board.level.knots
  for i, knot in knots {
    var wanted = copy board.bends
    wanted[i] = knot.low + (knot.high - knot.low) * Int(shares[i]) / 255
    _ = board.bend_toward(wanted)
  }

  board
}

fn chain(board: Board, links: Size) -> Polygon {
  Polygon {
    corners: board.table.outline.curves.flat_map(
      curve => List.filled_by(links, i => curve.at(F64(i) / F64(links)))
    ),
  }
}

fn nearest_link(edge: Polygon, spot: Point) -> (Point, Point) {
  var best = (spot, spot), gap = F64.infinity()
  for i, from in edge.corners {
    to = edge.corners[(i + 1) % edge.corners.size]
    if distance_to_segment(spot, from, to) < gap {
      (best, gap) = ((from, to), distance_to_segment(spot, from, to))
    }
  }

  best
}

fn degrees_between(from: Point, to: Point) -> F64 {
  from.cross(to).atan2(from.dot(to)).to_degrees()
}

fn is_at_corner(board: Board, spot: Point) -> Bool {
  for i, knot in board.level.knots {
    if knot.is_corner and distance(knot.at(board.bends[i]), spot) < 0.01 { return true }
  }

  false
}

test "every bounce is on the cushion, and leaves it at the angle that it arrived" (
  number: u8,
  shares: [u8; 12],
) {
  set_time_limit(120s)
  board = bent_board(number, shares)
  edge = chain(board, 400)
  for shot in board.shots {
    for i in 1..shot.legs.size {
      spot = shot.legs[i].ray.from
      (from, to) = nearest_link(edge, spot)
      expect distance_to_segment(spot, from, to) < 0.01

      // A corner has no one direction.
      if is_at_corner(board, spot) { continue }
      arrived = degrees_between(to - from, shot.legs[i - 1].ray.direction)
      left = degrees_between(to - from, shot.legs[i].ray.direction)
      expect (arrived + left).abs() < 1.0
    }
  }
}

fn passes_within(leg: Leg, center: Point, radius: F64) -> Bool {
  distance_to_segment(center, leg.ray.from, leg.end()) < radius
}

test "no ball leaves the cloth, goes through a post or rolls over a pocket" (
  number: u8,
  shares: [u8; 12],
) {
  set_time_limit(120s)
  board = bent_board(number, shares)
  edge = chain(board, 40)
  for leg in board.shots.flat_map(shot => shot.legs) {
    // The proof of the law of reflection takes these two lengths for granted.
    expect leg.ray.direction.length_squared().is_near(1.0, 1e-12)
    if leg.stop is :cushion(tangent) { expect tangent.length_squared().is_near(1.0, 1e-12) }

    for step in 1..8 {
      expect edge.depth(leg.ray.at(leg.length * F64(step) / 8.0)) > -0.2
    }

    touches = board.table.posts.any(post => passes_within(leg, post.center, post.radius + 7.000001))
    expect touches == (leg.stop is :post)
    expect not board.table.posts.any(post => passes_within(leg, post.center, post.radius + 6.999))
    for pocket in board.table.pockets {
      expect passes_within(leg, pocket.disc.center, pocket.disc.radius)
        == (leg.stop == :pocket(pocket))
    }
  }
}
