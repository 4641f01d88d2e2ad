// Reads the rolling balls back from the canvas. A page's clock moves only while a test waits, so
// it's known where each ball should be.
import test_tabs { BrowserTab, wait }
import ../levels/catalog { levels }
import ../player { colors_at, open_board, paint_of, seen_as }
import ../rules/conic { conics_found }
import ../rules/geometry { Point, distance, point }
import ../rules/samples { distance_to_curve, solved }

with test_tabs

data Expected { shot: Int, travel: F64, center: Point }

// The moving balls. They go 460 a second, and a win has 18 waves, 0.17 seconds apart.
fn expected_balls(board: Board, seconds: F64) -> List<Expected> {
  var balls = List<Expected>()
  for wave in 0..(if board.is_solved() { 18 } else { 1 }) {
    travel = 460.0 * (seconds - 0.17 * F64(wave))
    for i, shot in board.shots {
      if 0.0 < travel < shot.length() {
        balls.push(Expected { shot: i, travel, center: position(shot, travel) })
      }
    }
  }

  balls
}

// Each ball has a white core, and a rim of its own color. Returns the shots of those that were
// clear of all others, and so couldn't be mistaken for one.
fn expect_balls(tab: BrowserTab, board: Board, seconds: F64) -> List<Int> {
  balls = expected_balls(board, seconds)
  taken = balls.map(ball => ball.center) + board.shots.map(shot => shot.last_leg().end())
  cores = colors_at(tab, balls.map(ball => ball.center)).map(seen_as)
  rims = colors_at(tab, balls.map(ball => ball.center + point(5.4, 0))).map(seen_as)
  chalked = conics_found(board)
  var alone = List<Int>()
  for i, ball in balls {
    may_be_covered = taken.count(spot => distance(spot, ball.center) < 14.0) > 1
      or chalked.any(curve => distance_to_curve(ball.center, curve) < 9.0)
    if may_be_covered {
      expect cores[i] is :white | :amber | :blue
    } else {
      expect cores[i] == :white and rims[i] == paint_of(board.shots[ball.shot].color)
      alone.push(ball.shot)
    }
  }

  alone
}

test "on every level, each ball that's shot is painted along its own path, frame by frame" {
  set_time_limit(5m)
  board = Board(levels[each(0..levels.size)])
  tab = open_board(board)
  tab.set_frame_rate(5)
  tab.click("Shoot")
  var seen = List<Int>()
  for frame in 1..=25 {
    wait(200ms)
    seen += expect_balls(tab, board, F64(frame) / 5.0)
  }

  expect Set.of(seen).size == board.shots.size and expected_balls(board, 5).is_empty()
}

test "on every level, a win paints wave after wave, with each ball on its own path" {
  set_time_limit(5m)
  board = solved(levels[each(0..levels.size)])
  tab = open_board(board)
  tab.set_frame_rate(5)
  tab.click("Replay")
  for seconds in [1.6, 3.2] {
    wait(1600ms)

    // The middle of a narrow fan is too crowded for every ball to be seen alone.
    expect not expect_balls(tab, board, seconds).is_empty()
  }
}
