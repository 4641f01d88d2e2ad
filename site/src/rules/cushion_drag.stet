// One drag of a peg, a rail or a freehand line, and the shape that it asks for.
import ./board { Board }
import ./geometry { Point }
import ./grip { Grip }
import ./level { Level }
import ./pull { pull_between }
import ./sketch { sketched_bends }

// A press that grips nothing draws freehand.
pub type CushionDrag {
  pub readonly pointer: Int,
  pub readonly before: List<Int>,
  pub readonly grip: Grip?,
  pub readonly line: List<Point>,
  pull: Point = Point.zero(),
} where line.size > 0

pub fn CushionDrag.new(board: Board, pointer: Int, at: Point, reach: F64) -> CushionDrag {
  CushionDrag { pointer, before: board.bends, grip: Grip.at(board, at, reach), line: [at] }
}

pub fn CushionDrag.move_to(edit self, at: Point, is_fine: Bool) {
  @pull += pull_between(@line[@line.size - 1], at, is_fine)
  @line.push(at)
}

pub fn CushionDrag.wanted(self, level: Level) -> List<Int> {
  match @grip {
    some(held) => held.pulled(level, @before, @pull)
    none => sketched_bends(level, @before, @line)
  }
}
