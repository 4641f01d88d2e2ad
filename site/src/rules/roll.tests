import ../levels/catalog { levels }
import ./geometry { distance, point }
import ./samples { solved, square, with_pegs }

fn is_at(spot: Point, x: F64, y: F64) -> Bool { distance(spot, point(x, y)) < 1e-5 }

// This shot goes up from (100, 200) to the top cushion, and down to the bottom one at y = 400.
fn left_shot() -> Shot { Board(square()).shots[0] }

test "a ball goes along its legs in turn, and stays at the end" {
  for (travel, y) in [(-5.0, 200.0), (150.0, 50.0), (200.0, 0.0), (230.0, 30.0), (999.0, 400.0)] {
    expect is_at(position(left_shot(), travel), 100, y)
  }
}

test "on every level, a ball is as far along its path as it has traveled, with its trail behind" {
  level = levels[each(0..levels.size)]
  for shot in Board(level).shots + solved(level).shots {
    corners = shot.legs.map(leg => leg.ray.from) + [shot.last_leg().end()]
    var passed = 0.0
    for i in 1..corners.size {
      (from, to) = (corners[i - 1], corners[i])
      for share in [0.01, 0.25, 0.5, 0.75, 0.99] {
        travel = passed + distance(from, to) * share
        expect distance(position(shot, travel), from.mix(to, share)) < 1e-9
        expect trail(shot, 0, travel) == corners[..i] + [position(shot, travel)]
      }

      passed += distance(from, to)
    }

    expect shot.length().is_near(passed, 1e-9)
    expect position(shot, passed + 1.0) == corners.last()
  }
}

test "a trail bends at a bounce, and doesn't cut across it" {
  [tail, bounce, head] = trail(left_shot(), 150, 230) else panic("a trail of three points")
  expect is_at(tail, 100, 50) and is_at(bounce, 100, 0) and is_at(head, 100, 30)
  expect trail(left_shot(), 210, 230).size == 2
}

test "an unsolved table plays each ball once, and a solved one sends waves" {
  var board = Board(square())
  expect balls_at(board, 0.5).map(ball => (ball.shot, ball.travel))
    == [(0, 230.0), (1, 230.0), (2, 230.0)]
  _ = board.bend_toward([30, 0, 0, 0, 0])
  expect balls_at(board, 0.5).size == 9
}

test "every level releases all of its balls, and a win does so in each wave" {
  counts = [7, 9, 9, 8, 12, 10, 15, 8, 8, 10, 14, 14, 12, 24]
  for i, level in levels {
    wave = List.filled_by(counts[i], shot => shot)
    expect balls_at(Board(level), 0.2).map(ball => ball.shot) == wave
    expect balls_at(solved(level), 0.2).map(ball => ball.shot) == wave + wave
  }
}

test "a roll lasts until its last ball has faded" {
  squares = [0, 30].map(bend => with_pegs(square(), [bend]))
  for board in squares + levels.map(level => Board(level)) + levels.map(solved) {
    expect not balls_at(board, duration(board) - 0.01).is_empty()
    expect balls_at(board, duration(board) + 0.01).is_empty()
  }
}

test "a bounce and a pot are heard when they happen" {
  // Every ball bounces after 200, and the middle one drops after 500.
  board = Board(square())
  expect has_bounce(board, 0.4, 0.45) and not has_bounce(board, 0.45, 9.0)
  expect pots(board, 1.05, 1.1) == [1] and pots(board, 1.1, 9.0) == []
}
