// Checks the shots on randomly bent tables against the slow, plain model of the cushion.
import random
import ../rules/board { Board }
import ../rules/curve { Curve }
import ../rules/geometry { Point, Ray, distance, distance_to_segment, heading }
import ../rules/level { Level }
import ../rules/random_tables { rearranged }
import ../rules/samples { solved }
import ../rules/shot { Ball, Leg, Table, trace_shot }
import ../rules/slow_cushion { chain, expect_on_cloth, point_on }
import ./catalog { levels }

fn bent_board(number: u8, shares: [u8; 12]) -> Board {
  bent(levels[Int(number) % levels.size], shares)
}

fn bent(level: Level, shares: [u8; 12]) -> Board {
  var board = Board(level)
  knots = copy board.level.knots
  for i, knot in knots {
    var wanted = copy board.bends
    wanted[i] = knot.low + (knot.high - knot.low) * Int(shares[i]) / 255
    _ = board.bend_toward(wanted)
  }

  board
}

// Each round looks ten times as closely around the best place so far.
fn nearest_t(curve: Curve, spot: Point) -> F64 {
  var best = 0.5, step = 0.05
  for _ in 0..10 {
    places = List.filled_by(21, i => (best + F64(i - 10) * step).clamp(0.0, 1.0))
    best = places.min_by(t => distance(point_on(curve, t), spot)) else panic("there are 21")
    step /= 10.0
  }

  best
}

// A tiny link, with its middle at the point of the cushion that's nearest to the spot.
fn nearest_link(board: Board, spot: Point) -> (Point, Point) {
  links = board.table.outline.curves.map(curve => {
    t = nearest_t(curve, spot)
    (point_on(curve, t - 1e-6), point_on(curve, t + 1e-6))
  })

  links.min_by(((from, to)) => distance_to_segment(spot, from, to))
    else panic("a table has an edge")
}

fn degrees_between(from: Point, to: Point) -> F64 {
  from.cross(to).atan2(from.dot(to)).to_degrees()
}

fn is_at_corner(board: Board, spot: Point) -> Bool {
  for i, knot in board.level.knots {
    if knot.is_corner and distance(knot.at(board.bends[i]), spot) < 0.01 { return true }
  }

  false
}

// A ten-thousandth of a degree is under a thousandth of a unit at a pocket 400 away.
fn expect_true_bounces(board: Board) {
  for shot in board.shots {
    for i in 1..shot.legs.size {
      spot = shot.legs[i].ray.from
      (from, to) = nearest_link(board, spot)
      expect distance_to_segment(spot, from, to) < 1e-5

      // A corner has no one direction.
      if is_at_corner(board, spot) { continue }
      arrived = degrees_between(to - from, shot.legs[i - 1].ray.direction)
      left = degrees_between(to - from, shot.legs[i].ray.direction)
      expect (arrived + left).abs() < 1e-4 and left > 0.0
    }
  }
}

test "every bounce is on the cushion, and leaves it at the angle that it arrived" (
  number: u8,
  shares: [u8; 12],
) {
  set_time_limit(120s)
  expect_true_bounces(bent_board(number, shares))
}

test "the bounces are true on every level, at its start and at its answer" {
  level = levels[each(0..levels.size)]
  expect_true_bounces(Board(level))
  expect_true_bounces(solved(level))
}

test "the cushion goes through every knot, and has a kink only at a corner" (
  number: u8,
  shares: [u8; 12],
) {
  set_time_limit(120s)
  board = bent_board(number, shares)
  curves = board.table.outline.curves
  for i, knot in board.level.knots {
    (before, after) = (curves[(i + curves.size - 1) % curves.size], curves[i])
    expect before.end == after.start
      and after.start == knot.home + knot.outward * F64(board.bends[i])
    turn = degrees_between(before.end - before.end_control, after.start_control - after.start)
    expect knot.is_corner or turn.abs() < 1e-9
  }
}

fn passes_within(leg: Leg, center: Point, radius: F64) -> Bool {
  distance_to_segment(center, leg.ray.from, leg.end()) < radius
}

test "no ball leaves the cloth, goes through a post or rolls over a pocket" (
  number: u8,
  shares: [u8; 12],
) {
  set_time_limit(120s)
  board = bent_board(number, shares)
  expect_on_cloth(board.table, board.shots)
  expect_unit_directions(board)
  for leg in board.shots.flat_map(shot => shot.legs) {
    expect nears_post(board, leg, 7.000001) == (leg.stop is :post)
    expect not nears_post(board, leg, 6.999)
    for pocket in board.table.pockets {
      expect passes_within(leg, pocket.disc.center, pocket.disc.radius)
        == (leg.stop == :pocket(pocket))
    }
  }
}

fn nears_post(board: Board, leg: Leg, gap: F64) -> Bool {
  board.table.posts.any(post => passes_within(leg, post.center, post.radius + gap))
}

// The proof of the law of reflection takes these two lengths for granted.
fn expect_unit_directions(board: Board) {
  for leg in board.shots.flat_map(shot => shot.legs) {
    expect leg.ray.direction.length_squared().is_near(1.0, 1e-12)
    if leg.stop is :cushion(tangent) { expect tangent.length_squared().is_near(1.0, 1e-12) }
  }
}

// The game's own check measures a coarser polygon, which may be out by half a unit.
test "the curve itself keeps 6 from what's on the cloth, and the rail's 36 from a pillar" (
  number: u8,
  shares: [u8; 12],
) {
  set_time_limit(120s)
  expect_clearances(bent_board(number, shares))
}

fn expect_clearances(board: Board) {
  edge = chain(board.table, 200)
  for thing in board.level.posts + board.level.pockets.map(pocket => pocket.disc) {
    expect edge.depth(thing.center) - thing.radius > 5.5
  }

  for shot in board.shots { expect edge.depth(shot.legs[0].ray.from) - 7.0 > 5.5 }
  for pillar in board.level.pillars { expect -edge.depth(pillar.center) - pillar.radius > 35.5 }
}

test "all of that holds on a table of the player's own" (number: u8, seed: u32, shares: [u8; 12]) {
  set_time_limit(5m)
  board = bent(rearranged(levels[Int(number) % levels.size], seed), shares)
  expect_true_bounces(board)
  expect_on_cloth(board.table, board.shots)
  expect_unit_directions(board)
  expect_clearances(board)

  // Here a ball can graze a rim exactly, or pass under a post's edge after it has dropped.
  for leg in board.shots.flat_map(shot => shot.legs) {
    var on_cloth = copy leg
    if leg.stop is :pocket(pocket) {
      on_cloth.length = pocket.disc.entry(leg.ray) else panic("it crossed the rim")
    }

    expect leg.stop is not :post or nears_post(board, leg, 7.000001)
    expect not nears_post(board, on_cloth, 6.999999)
    for pocket in board.table.pockets {
      gap = distance_to_segment(pocket.disc.center, leg.ray.from, leg.end()) - pocket.disc.radius
      expect if leg.stop == :pocket(pocket) { gap < 1e-6 } else { gap > -1e-6 }
    }
  }
}

// Round numbers give square corners, and cushions that run at 45 degrees.
fn roundly_bent(edit rng: random.Rng, level: Level) -> Table {
  step = [1, 10, 60][rng.below(3)]
  bends = level.knots.map(knot => rng.between(knot.low / step, knot.high / step) * step)
  Table { outline: level.outline(bends), pockets: [], posts: [] }
}

// Lines through each knot, and through a point between knots. They run along the cushion there,
// square to it, or at a round angle.
fn exact_lines(edit rng: random.Rng, table: Table) -> List<Ray> {
  var lines = List<Ray>()
  for curve in table.outline.curves {
    for t in [0.0, 1.0, rng.float()] {
      along = curve.tangent(t)
      ways = [along, Point { x: along.y, y: -along.x }, heading(F64(rng.below(8) * 45))]
      for way in ways + ways.map(it => -it) {
        lines.push(Ray { from: curve.at(t), direction: way })
      }
    }
  }

  lines
}

// Balls that take those lines, or miss them by next to nothing, from their cue or from a bounce.
fn exact_balls(edit rng: random.Rng, table: Table) -> List<Ball> {
  var rays = List<Ray>()
  edge = chain(table, 40)
  for line in exact_lines(edit rng, table) {
    slip = heading(rng.float() * 360.0) * [0.0, 0.0, 1e-12, 1e-9, 1e-7][rng.below(5)]
    cue = line.at(-F64(rng.between(20, 300))) + slip
    if edge.depth(cue) < 13.0 { continue }
    rays.push(Ray { ..line, from: cue })
    away = Ball { color: :amber, ray: Ray { from: cue, direction: -line.direction } }
    banked = trace_shot(table, away, 1).last_leg()
    rays.push(Ray { from: banked.ray.at(banked.length / 2.0), direction: -banked.ray.direction })
  }

  rays.filter(ray => edge.depth(ray.from) >= 13.0).map(ray => Ball { color: :amber, ray })
}

test "a ball that meets a corner exactly, or grazes the cushion, has a path on the cloth" (
  seed: u32,
) {
  set_time_limit(5m)
  var rng = random.new(seed)
  for level in levels {
    table = roundly_bent(edit rng, level)
    shots = exact_balls(edit rng, table).map(ball => trace_shot(table, ball, 3))
    expect_on_cloth(table, shots)

    // A ball only loses a bounce if it's heading exactly for a corner, or has just passed one.
    for shot in shots.filter(it => it.legs.size < 4) {
      expect any i, knot in level.knots {
        knot.is_corner and shot.last_leg().ray.side_of(table.outline.curves[i].start).abs() < 0.01
      }
    }
  }
}
