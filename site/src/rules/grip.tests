import ./geometry { point }
import ./samples { two_stretches }

fn pegs_at(x: F64, y: F64) -> List<Int> {
  Grip.at(Board(two_stretches()), point(x, y), 20)?.pegs else []
}

test "a handle moves its own peg, and the rail moves the pegs of its own stretch" {
  expect pegs_at(210, -27) == [1]
  expect pegs_at(100, -27) == [0, 1, 2] and pegs_at(300, -27) == [0, 1, 2]
  expect pegs_at(100, 427) == [4]
}

test "the cloth, the floor and a straight rail can't be gripped" {
  expect pegs_at(100, 5) == [] and pegs_at(100, -50) == [] and pegs_at(427, 200) == []
}

test "a stretch keeps its shape when one of its pegs runs out of track" {
  grip = Grip.at(Board(two_stretches()), point(100, -27), 20) else panic("a grip on the rail")
  expect grip.pulled(two_stretches(), [0, 70, 10, 0, 5, 0], point(9, -20)) == [20, 90, 30, 0, 5, 0]
  expect grip.pulled(two_stretches(), [0, 70, 10, 0, 5, 0], point(0, -90)) == [30, 100, 40, 0, 5, 0]
}
