import random
import ../levels/catalog { levels }
import ./board { Board }
import ./game { Game }
import ./geometry { point }
import ./samples { two_stretches }

// The three pegs along the top are at x = 0, 200 and 400, and all start with a bend of 5.
fn top_bends(line: [Point]) -> List<Int> {
  sketched_bends(two_stretches(), [5, 5, 5, 0, 0, 0], line)[..3]
}

test "a peg goes to where the line crosses its track, and the others stay" {
  expect top_bends([point(-100, 0), point(300, -80)]) == [20, 60, 5]
}

test "a line that stops just short of a track still moves its peg" {
  expect top_bends([point(20, -30), point(380, -30)]) == [30, 30, 30]
}

test "going back over a track replaces the first crossing" {
  expect top_bends([point(100, -30), point(300, -30), point(100, -70)]) == [5, 50, 5]
}

test "a slipped click, or a line that's far beyond the tracks, moves nothing" {
  expect top_bends([point(195, -60), point(205, -60)]) == [5, 5, 5]
  expect top_bends([point(-50, 200), point(450, 200)]) == [5, 5, 5]
}

test "on any level, each peg gets to a random line, unless its own next step is blocked" (
  seed: u32,
) {
  set_time_limit(120s)
  var rng = random.new(seed)
  for level in levels {
    pegs = level.knots.filter(knot => knot.is_peg())
    line = [point(0, 350)] + pegs.map(knot => knot.at(rng.between(knot.low, knot.high)))
    var game = Game(Board(level))
    game.press(1, line[0], 0)
    for spot in line[1..] { game.drag(1, spot) }

    for i, wanted in sketched_bends(level, level.unbent(), line) {
      var nearer = copy game.board.bends
      nearer[i] += (wanted - nearer[i]).sign()
      expect game.board.bends[i] == wanted or not level.allows(nearer)
    }
  }
}
