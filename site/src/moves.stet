// The moves that the pointer, the keys and the buttons can make in the open game.
import ./rules/arrangement { Refusal }
import ./rules/change { Change }
import ./rules/geometry { Point }
import ./rules/grip { Grip }
import ./session { make_move }

// While arranging, a piece comes before a peg, and a press that misses both draws no line.
pub fn press(pointer: Int, at: Point, reach: F64) {
  if session.is_arranging {
    make_move(it => it.pick_up(pointer, at, reach))
    if Grip.at(session.play.board, at, reach) is none { return }
  }

  make_move(it => it.press(pointer, at, reach))
}

pub fn drag(pointer: Int, to: Point, is_fine: Bool) {
  if session.play.is_dragging() { make_move(it => it.drag(pointer, to, is_fine: is_fine)) }
}

pub fn lift(pointer: Int) { make_move(it => it.lift(pointer)) }
pub fn cancel() { make_move(it => it.cancel()) }
pub fn nudge(peg: Int, step: Int) { make_move(it => it.nudge(peg, step)) }
pub fn undo() { make_move(it => it.undo()) }
pub fn redo() { make_move(it => it.redo()) }
pub fn reset() { make_move(it => it.reset()) }
pub fn shoot() { make_move(it => it.shoot()) }
pub fn select(piece: Int?) { make_move(it => it.select(piece)) }
pub fn rearrange(change: Change) { make_move(it => it.rearrange(change)) }
pub fn refuse(refusal: Refusal) { make_move(it => it.refuse(refusal)) }

pub fn remove_selected() {
  if session.play.selected_piece is some(piece) { rearrange(:remove(piece)) }
}
