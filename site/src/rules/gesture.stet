// One press of a pointer, from when it goes down until it's lifted, and the shape that it asks for.
import ./board { Board }
import ./geometry { Point }

// A fine drag moves its peg this share of the pointer's distance.
const fine_gain = 0.25

pub type Gesture {
  pub readonly pointer: Int,
  pub readonly before: List<Int>,
  pub readonly peg: Int,
  last: Point,
  pull: Point = Point.zero(),
}

// Takes hold of the nearest peg that's within `reach`.
pub fn Gesture.start(board: Board, pointer: Int, at: Point, reach: F64) -> Gesture? {
  peg = try board.peg_near(at, reach)
  Gesture { pointer, before: board.bends, peg, last: at }
}

pub fn Gesture.move_to(edit self, at: Point, is_fine: Bool) {
  @pull += (at - @last) * (if is_fine { fine_gain } else { 1.0 })
  @last = at
}

pub fn Gesture.wanted(self, board: Board) -> List<Int> {
  var bends = @before
  bends[@peg] += board.level.knots[@peg].outward.dot(@pull).round().to_int_clamped(-9999, 9999)
  bends
}
