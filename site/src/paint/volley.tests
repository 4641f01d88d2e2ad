// Reads the rolling balls back from the canvas. A page's clock moves only while a test waits, so
// it's known where each ball should be.
import test_tabs { BrowserTab, TestColor, wait }
import ../helpers/openers { open_board }
import ../helpers/pixels { colors_at, paint_of, seen_as }
import ../helpers/player { solve }
import ../levels/catalog { levels }
import ../levels/finale { full_circle }
import ../levels/one_bounce { first_bend }
import ../levels/two_colors { cats_cradle, crossfire }
import ../rules/conic { conics_found }
import ../rules/geometry { Point, distance, point }
import ../rules/samples { distance_to_curve, solved }
import ../rules/shot { Color }

with test_tabs

data Expected { shot: Int, travel: F64, center: Point }

// The moving balls. They go 460 a second, and a win has 18 waves, 0.17 seconds apart.
fn expected_balls(board: Board, seconds: F64) -> List<Expected> {
  var balls = List<Expected>()
  for wave in 0..(if board.is_solved() { 18 } else { 1 }) {
    travel = 460.0 * (seconds - 0.17 * F64(wave))
    for i, shot in board.shots {
      if 0.0 < travel < shot.length() {
        balls.push(Expected { shot: i, travel, center: position(shot, travel) })
      }
    }
  }

  balls
}

// Each ball has a white core, and a rim of its own color. Returns the shots of those that were
// clear of all others, and so couldn't be mistaken for one.
fn expect_balls(tab: BrowserTab, board: Board, seconds: F64) -> List<Int> {
  balls = expected_balls(board, seconds)
  taken = balls.map(ball => ball.center) + board.shots.map(shot => shot.last_leg().end())
  cores = colors_at(tab, balls.map(ball => ball.center)).map(seen_as)
  rims = colors_at(tab, balls.map(ball => ball.center + point(5.4, 0))).map(seen_as)
  chalked = conics_found(board)
  var alone = List<Int>()
  for i, ball in balls {
    may_be_covered = taken.count(spot => distance(spot, ball.center) < 14.0) > 1
      or chalked.any(curve => distance_to_curve(ball.center, curve) < 9.0)
    if may_be_covered {
      expect cores[i] is :white | :amber | :blue
    } else {
      expect cores[i] == :white and rims[i] == paint_of(board.shots[ball.shot].color)
      alone.push(ball.shot)
    }
  }

  alone
}

test "on every level, each ball that's shot is painted along its own path, frame by frame" {
  set_time_limit(5m)
  board = Board(levels[each(0..levels.size)])
  tab = open_board(board)
  tab.set_frame_rate(5)
  tab.click("Shoot")
  var seen = List<Int>()
  for frame in 1..=25 {
    wait(200ms)
    seen += expect_balls(tab, board, F64(frame) / 5.0)
  }

  expect Set.of(seen).size == board.shots.size and expected_balls(board, 5).is_empty()
}

test "a ball is seen at the end of its path, on the cushion or in the pocket, and then goes" {
  set_time_limit(2m)
  board = Board(first_bend)
  shot = board.shots[each(5, 6)]
  tab = open_board(board)
  tab.set_frame_rate(10)
  tab.click("Shoot")
  wait(100ms * (shot.length() / 46.0).ceil().to_int_clamped())
  expect colors_at(tab, [shot.last_leg().end()]).map(seen_as) == [:white]
  wait(600ms)
  expect colors_at(tab, [shot.last_leg().end()]).map(seen_as) != [:white]
}

test "a ring spreads from the pocket when a ball scores" {
  set_time_limit(2m)
  board = Board(first_bend)
  tab = open_board(board)
  tab.set_frame_rate(10)

  // It leaves the rim at y = 508 as the ball drops, and goes 70 further in 0.6 seconds.
  drop = board.shots[5].length() / 460.0
  frame = (drop * 10.0).ceil().to_int_clamped() + 1
  spots = [frame, frame + 1].map(it => point(630, 508.0 + (F64(it) / 10.0 - drop) * 70.0 / 0.6))
  unlit = colors_at(tab, spots)

  tab.click("Shoot")
  wait(100ms * (frame - 1))
  for ringed in 0..2 {
    wait(100ms)
    for i, color in colors_at(tab, spots) { expect (color.r > unlit[i].r + 5) == (i == ringed) }
  }
}

test "on every level, a win paints wave after wave, with each ball on its own path" {
  set_time_limit(5m)
  board = solved(levels[each(0..levels.size)])
  tab = open_board(board)
  tab.set_frame_rate(5)
  tab.click("Replay")
  for seconds in [1.6, 3.2] {
    wait(1600ms)

    // The middle of a narrow fan is too crowded for every ball to be seen alone.
    expect not expect_balls(tab, board, seconds).is_empty()
  }
}

// A spot on each side of a ball, which only its glow reaches, and one that only its tail does.
fn spots_to_light(shot: Shot, travel: F64) -> List<Point> {
  center = position(shot, travel)
  side = (center - position(shot, travel - 0.01)).normalize_or_zero().perpendicular() * 10.0
  [center + side, center - side, position(shot, travel - 35.0)]
}

// A glow adds about 55 to these spots, and the dimming lamp takes up to 20 from one on a path.
fn is_lit_up(before: TestColor, after: TestColor, color: Color) -> Bool {
  (red, blue) = (after.r - before.r, after.b - before.b)
  if color == :amber { red >= 30 and red > blue } else { blue >= 30 and blue > red }
}

// At these times the first wave is well spread out, and on cloth that no ball has lit before.
test "a win gives every ball a glow and a tail of its own color" {
  set_time_limit(5m)
  (level, time, travel) =
    each((full_circle, 300ms, 138.0), (crossfire, 700ms, 322.0), (cats_cradle, 1600ms, 736.0))
  tab = open_board(Board(level))
  tab.set_frame_rate(10)
  solve(tab, level)
  shots = solved(level).shots

  wait(time - 200ms)
  unlit = shots.map(shot => colors_at(tab, spots_to_light(shot, travel)))
  wait(200ms)
  for i, shot in shots {
    for spot, lit in colors_at(tab, spots_to_light(shot, travel)) {
      expect is_lit_up(unlit[i][spot], lit, shot.color)
    }
  }
}

test "the later waves glow too, on a cloth that's dark until the last ball has gone" {
  set_time_limit(5m)
  board = solved(first_bend)
  tab = open_board(board)
  tab.set_frame_rate(5)
  spots = expected_balls(board, 3.2).flat_map(it => spots_to_light(board.shots[it.shot], it.travel))
  bare_cloth = point(250, 560)
  (resting, lamplit) = (colors_at(tab, spots), colors_at(tab, [bare_cloth])[0])

  tab.click("Replay")
  wait(3200ms)
  dimmed = colors_at(tab, [bare_cloth])[0]
  expect dimmed.g < lamplit.g / 2 and dimmed.r < 10
  for lit in colors_at(tab, spots) { expect lit.r >= 45 }

  wait(3s)
  expect colors_at(tab, spots) == resting and colors_at(tab, [bare_cloth]) == [lamplit]
}
