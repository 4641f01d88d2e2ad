import random
import ../levels/catalog { levels }
import ../levels/two_bounces { telescope }
import ../rules/board { Board }
import ../rules/level { Level }
import ../rules/random_tables { rearranged }
import ../rules/samples { with_pegs }

// Balls double back most on a cushion that's nearly straight, so many of these are.
fn random_board(level: Level, seed: u32) -> Board {
  var rng = random.new(seed), board = Board(level)
  slide = rng.between(-30, 100) * rng.below(2)
  wobble = [0, 2, 8, 30, 100, 250][rng.below(6)]
  _ = board.bend_toward(level.knots.map(_ => slide + rng.between(-wobble, wobble)))
  board
}

// For each quarter of a unit along a leg, whether there's ink on its line or just beside it.
fn inked_along(leg: Leg, drawn: [Dash]) -> List<Bool> {
  var inked = List.filled(quarters(leg.length), false)
  round_end = quarters(dash_width / 2.0)
  for dash in drawn.filter(dash => leg.ray.side_of(dash.from).abs() < 20.0) {
    for step in 0..=12 {
      spot = dash.from.mix(dash.to, F64(step) / 12.0)
      if leg.ray.side_of(spot).abs() > dash_width { continue }
      at = quarters(leg.ray.travel_to(spot))
      for i in max(at - round_end, 0)..min(at + round_end, inked.size) { inked[i] = true }
    }
  }

  inked
}

fn quarters(length: F64) -> Int { (length * 4.0).round().to_int_clamped() }

// A lone line has a gap of 4.5 in every 12. Where a path crosses itself it may narrow one or two.
fn expect_clear_gaps(inked: [Bool]) {
  var bare = 0, since_gap = 0
  for is_inked in inked {
    bare = if is_inked { 0 } else { bare + 1 }
    since_gap = if bare >= quarters(3.5) { 0 } else { since_gap + 1 }
    expect since_gap < quarters(36)
  }

  expect inked.count(is_inked => not is_inked) >= (inked.size - quarters(24)) / 3
}

fn expect_dashed_misses(board: Board, reach: F64 = 6.01) {
  for shot in board.shots.filter(shot => not shot.scores()) {
    drawn = dashes_of(shot)
    for leg in shot.legs {
      expect_clear_gaps(inked_along(leg, drawn))

      // No part of the path is left out.
      for step in 0..=10 {
        spot = leg.ray.at(leg.length * F64(step) / 10.0)
        expect drawn.any(dash => distance_to_segment(spot, dash.from, dash.to) < reach)
      }
    }
  }
}

test "on any table, a miss is plainly dashed along its whole path" (seed: u32) {
  set_time_limit(120s)
  for level in levels { expect_dashed_misses(random_board(level, seed)) }
}

test "so is a miss on a table of the player's own, with up to three bounces" (seed: u32) {
  set_time_limit(5m)
  board = random_board(rearranged(levels[Int(seed) % levels.size], seed), seed)

  // Where such a path nearly retraces itself or rounds a corner, one gap may lead into another.
  expect_dashed_misses(board, reach: 12)
}

test "a miss stays dashed where it glances off a rail and back across its first leg" {
  for position in -35..=35 {
    expect_dashed_misses(with_pegs(telescope, [position, 0, 0, 0]))
  }
}
