import ./geometry { point }
import ./samples { two_stretches }

// The three pegs along the top are at x = 0, 200 and 400, and all start with a bend of 5.
fn top_bends(line: [Point]) -> List<Int> {
  sketched_bends(two_stretches(), [5, 5, 5, 0, 0, 0], line)[..3]
}

test "a peg goes to where the line crosses its track, and the others stay" {
  expect top_bends([point(-100, 0), point(300, -80)]) == [20, 60, 5]
}

test "a line that stops just short of a track still moves its peg" {
  expect top_bends([point(20, -30), point(380, -30)]) == [30, 30, 30]
}

test "going back over a track replaces the first crossing" {
  expect top_bends([point(100, -30), point(300, -30), point(100, -70)]) == [5, 50, 5]
}

test "a slipped click, or a line that's far beyond the tracks, moves nothing" {
  expect top_bends([point(195, -60), point(205, -60)]) == [5, 5, 5]
  expect top_bends([point(-50, 200), point(450, 200)]) == [5, 5, 5]
}
