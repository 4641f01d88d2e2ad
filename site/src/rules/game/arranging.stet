// Selecting and changing the pieces, on a table of the player's own.
part of game

pub fn Game.select(edit self, piece: Int?) {
  if @is_dragging() or piece == @selected_piece { return }
  @selected_piece = piece
  @refusal = none
}

pub fn Game.rearrange(edit self, change: Change) {
  claim @board.bends == old @board.bends
  claim if @arrangement != old @arrangement { @phase is :resting and @refusal is none }

  // A change is made just when it keeps the rules, and otherwise the reason is given.
  claim if old @arrangement is some(pieces)
      and not old @is_dragging()
      and change.applied_to(pieces, old @board) returns changed {
    @refusal == changed.refusal(old @board.level, @board.bends)
      and @arrangement == if @refusal is none { changed } else { pieces }
  }

  before = copy @arrangement else return
  if @is_dragging() { return }
  wanted = change.applied_to(before, @board) catch refusal { return @refuse(refusal) }

  @propose(wanted)
  if @arrangement == before { return }
  if change is :add(_) { @selected_piece = before.pieces.size }
  if change is :remove(_) { @selected_piece = none }
  @record_rearranging(before)
}

pub fn Game.refuse(edit self, refusal: Refusal) { @refusal = refusal }

// Selects the piece that's there and takes hold of it, or else selects nothing.
pub fn Game.pick_up(edit self, pointer: Int, at: Point, reach: F64) {
  pieces = copy @arrangement else return
  if @is_dragging() { return }
  picked = Carry.start(pieces, pointer, at, reach)
  @select(picked?.piece)
  if picked is some(held) { @phase = :carrying(held) }
}

fn Game.drag_piece(edit self, to: Point, is_fine: Bool) {
  if edit @phase is :carrying(held) {
    held.move_to(to, is_fine)
    wanted = held.wanted()
    @propose(wanted)
  }
}

fn Game.put_piece_down(edit self, before: Arrangement) {
  @phase = :resting
  if @arrangement != before { @record_rearranging(before) }
}

// Takes these pieces if they keep the rules, and otherwise notes why not.
fn Game.propose(edit self, wanted: Arrangement) {
  proved require @arrangement is not none and not @is_bending()
  claim @refusal == wanted.refusal(old @board.level, old @board.bends)
  claim @arrangement == if @refusal is none { some(wanted) } else { old @arrangement }

  @refusal = wanted.refusal(@board.level, @board.bends)
  if @refusal is not none or @arrangement == wanted { return }
  if @is_rolling() { @phase = :resting }
  @rebuild_board(wanted, copy @board.bends)
}

// The pieces must have been checked against this shape.
fn Game.rebuild_board(edit self, pieces: Arrangement, bends: [Int]) {
  proved require @arrangement is not none and @phase is :resting | :carrying(_)
  proved require @phase is :resting or bends == @board.bends

  @board = pieces.board(@board.level, bends) else panic("these pieces have been checked")
  @arrangement = pieces
}

// Makes it one step to undo.
fn Game.record_rearranging(edit self, take before: Arrangement) {
  @phase = :resting
  @obstacle = none
  @last_nudged = none
  @history.record(Setup { arrangement: before, bends: @board.bends })
}
