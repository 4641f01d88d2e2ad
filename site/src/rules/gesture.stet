// One press of a pointer, from when it goes down until it's lifted, and the shape that it asks for.
import ./board { Board }
import ./geometry { Point }
import ./grip { Grip }

// A fine drag moves its pegs this share of the pointer's distance.
const fine_gain = 0.25

pub type Gesture {
  pub readonly pointer: Int,
  pub readonly before: List<Int>,
  pub readonly grip: Grip,
  last: Point,
  pull: Point = Point.zero(),
}

pub fn Gesture.start(board: Board, pointer: Int, at: Point, reach: F64) -> Gesture? {
  Gesture { pointer, before: board.bends, grip: try Grip.at(board, at, reach), last: at }
}

pub fn Gesture.move_to(edit self, at: Point, is_fine: Bool) {
  @pull += (at - @last) * (if is_fine { fine_gain } else { 1.0 })
  @last = at
}

pub fn Gesture.wanted(self, board: Board) -> List<Int> { @grip.pulled(board.level, @before, @pull) }
