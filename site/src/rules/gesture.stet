// One press of a pointer, from when it goes down until it's lifted, and the shape that it asks for.
import ./board { Board }
import ./geometry { Point }
import ./grip { Grip }
import ./level { Level }
import ./sketch { sketched_bends }

// A fine drag moves its pegs this share of the pointer's distance.
const fine_gain = 0.25

pub fn pull_between(from: Point, to: Point, is_fine: Bool) -> Point {
  (to - from) * (if is_fine { fine_gain } else { 1.0 })
}

// A press that grips nothing draws freehand.
pub type Gesture {
  pub readonly pointer: Int,
  pub readonly before: List<Int>,
  pub readonly grip: Grip?,
  pub readonly line: List<Point>,
  pull: Point = Point.zero(),
} where line.size > 0

pub fn Gesture.new(board: Board, pointer: Int, at: Point, reach: F64) -> Gesture {
  Gesture { pointer, before: board.bends, grip: Grip.at(board, at, reach), line: [at] }
}

pub fn Gesture.move_to(edit self, at: Point, is_fine: Bool) {
  @pull += pull_between(@line[@line.size - 1], at, is_fine)
  @line.push(at)
}

pub fn Gesture.wanted(self, level: Level) -> List<Int> {
  match @grip {
    some(held) => held.pulled(level, @before, @pull)
    none => sketched_bends(level, @before, @line)
  }
}
