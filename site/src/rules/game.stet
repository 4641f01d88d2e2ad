// A level or a table in play. This file has its state, the rules that every move keeps, and what
// the two kinds of drag have in common. Each kind of move has a part of its own.
import extra/undo { History }
import ./arrangement { Arrangement, Refusal }
import ./board { Board }
import ./carry { Carry }
import ./change { Change }
import ./cushion_drag { CushionDrag }
import ./geometry { Disc, Point }
import ./level { Level }
import ./roll

part game/bending, game/arranging, game/going_back, game/rolling

// A drag is either bending the cushion or carrying a piece. The balls never roll during one, so
// their paths can't change under them.
pub type Phase = resting | bending(CushionDrag) | carrying(Carry) | rolling(seconds: F64)

// All that a move can change, and so what's saved and what undo brings back.
pub data Setup { arrangement: Arrangement?, bends: List<Int> }

pub type Game {
  pub readonly board: Board,
  // Only a table of the player's own has one.
  pub readonly arrangement: Arrangement? = none,
  pub readonly selected_piece: Int? = none,
  // Why the latest change to the pieces wasn't made.
  pub readonly refusal: Refusal? = none,
  pub readonly phase: Phase = :resting,
  // The obstacle that stopped the latest bend.
  pub readonly obstacle: Disc? = none,
  history: History<Setup> = History.new(),
  // A run of nudges to one peg is one step to undo. A win ends the run, so undo can't skip it.
  last_nudged: Int? = none,
}
  // A drag can always be taken back.
  claim if @phase is :bending(held) { @board.level.allows(held.before) }
  claim if @phase is :carrying(_) { @arrangement is not none }
  // Only a table of the player's own ever changes, and even that keeps its rails, pegs and tracks.
  claim every method {
    if old @arrangement is none {
      @arrangement is none and identical(@board.level, old @board.level)
    } else {
      @arrangement is not none and identical(@board.level.knots, old @board.level.knots)
    }
  }
  // Its pieces keep the rules, and are the ones on the board.
  claim if @arrangement is some(pieces) {
    pieces.keeps_limits()
      and pieces.is_spaced()
      and @board.level.allows(@board.level.unbent())
      and identical(@board.level, pieces.put_on(@board.level))
  }
  // No path changes under a rolling ball. A new shape ends the roll, or wins and starts afresh.
  claim every method {
    if @is_rolling() {
      identical(@board, old @board) or (@board.is_solved() and @phase == :rolling(0.0))
    }
  }
  // Nothing is ever settled, and so saved, in the middle of a drag.
  claim every method {
    if @is_dragging() { @settled() == old @settled() }
  }

pub fn Game.new(take board: Board) -> Game { Game { board } }

// A table of the player's own, with this level's cushion.
pub fn Game.own(level: Level, arrangement: Arrangement, bends: [Int]) -> Game? {
  Game { board: try arrangement.board(level, bends), arrangement }
}

pub fn Game.is_bending(self) -> Bool { @phase is :bending(_) }
pub fn Game.is_dragging(self) -> Bool { @is_bending() or @phase is :carrying(_) }

pub fn Game.is_held_by(self, pointer: Int) -> Bool {
  match @phase {
    :bending(held) => held.pointer == pointer
    :carrying(held) => held.pointer == pointer
    :resting | :rolling(_) => false
  }
}

pub fn Game.is_rolling(self) -> Bool { @phase is :rolling(_) }
pub fn Game.is_won(self) -> Bool { @board.is_solved() and not @is_dragging() }

// The cushion's shape, leaving out a drag that may yet be canceled.
pub fn Game.settled_bends(self) -> List<Int> {
  if @phase is :bending(held) { held.before } else { @board.bends }
}

pub fn Game.settled(self) -> Setup {
  arrangement = if @phase is :carrying(held) { some(copy held.before) } else { copy @arrangement }
  Setup { arrangement, bends: @settled_bends() }
}

pub fn Game.drag(edit self, pointer: Int, to: Point, is_fine: Bool = false) {
  if not @is_held_by(pointer) { return }
  if @is_bending() { @drag_cushion(to, is_fine) } else { @drag_piece(to, is_fine) }
}

pub fn Game.lift(edit self, pointer: Int) {
  claim identical(@board, old @board)

  // Letting go of the cushion releases the balls just when the table is solved.
  claim if old @is_held_by(pointer) {
    @phase == if old @is_bending() and @board.is_solved() { :rolling(0.0) } else { :resting }
  }

  match copy @phase {
    :bending(held) if held.pointer == pointer => @let_go_of_cushion(held.before)
    :carrying(held) if held.pointer == pointer => @put_piece_down(held.before)
    else => {}
  }
}

// Puts the cushion or the piece back as it was before the drag.
pub fn Game.cancel(edit self) {
  claim if old @is_dragging() { @rests_at(old @settled_bends()) } else { identical(self, old self) }
  claim @settled() == old @settled()

  if @phase is :bending(held) { @put_pegs_at(copy held.before) }
  if @phase is :carrying(_) { @restore(@settled()) }
}
