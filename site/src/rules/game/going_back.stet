// Going back to how the table stood before: Undo, Redo, Reset and My win.
part of game

pub fn Game.can_undo(self) -> Bool { @history.can_undo() and not @is_dragging() }
pub fn Game.can_redo(self) -> Bool { @history.can_redo() and not @is_dragging() }
pub fn Game.can_reset(self) -> Bool { @board.bends != @board.level.unbent() and not @is_dragging() }

// A win that's off the tracks can only have come from a damaged save.
pub fn Game.can_return_to(self, win: [Int]) -> Bool {
  @board.bends != win and not @is_dragging() and @board.level.is_on_tracks(win)
}

pub fn Game.undo(edit self) {
  claim if old @can_undo() { @has_restored(setup_before(old @history, old @settled())) }

  var setup = @settled()
  if @can_undo() and @history.undo(edit setup) { @restore(setup) }
}

pub fn Game.redo(edit self) {
  claim if old @can_redo() { @has_restored(setup_after(old @history, old @settled())) }

  var setup = @settled()
  if @can_redo() and @history.redo(edit setup) { @restore(setup) }
}

// It has the setup's pieces, and its shape too if that's allowed.
spec fn Game.has_restored(self, setup: Setup) -> Bool {
  (@arrangement is none or setup.arrangement is none or @arrangement == setup.arrangement)
    and (not @board.level.allows(setup.bends) or @rests_at(setup.bends))
}

// For those claims, what the history holds on either side of this setup.
fn setup_before(take history: History<Setup>, take setup: Setup) -> Setup {
  history.undo(edit setup)
  setup
}

fn setup_after(take history: History<Setup>, take setup: Setup) -> Setup {
  history.redo(edit setup)
  setup
}

pub fn Game.reset(edit self) {
  claim @arrangement == old @arrangement
  claim if old @can_reset() and @board.level.allows(@board.level.unbent()) {
    @rests_at(@board.level.unbent())
  }

  if not @can_reset() { return }
  @history.record(@settled())
  @put_pegs_at(@board.level.unbent())
}

// Puts the pegs back as they were in an earlier win. If a piece has since been put in that
// cushion's way, it moves none of them, and returns that piece, which becomes the obstacle.
pub fn Game.return_to(edit self, win: [Int]) -> ignorable Disc? {
  // It never moves a piece, and never releases the balls.
  claim @arrangement == old @arrangement and identical(@board.level, old @board.level)
  claim if @is_rolling() { identical(@phase, old @phase) }

  // Every peg gets there and any roll ends, or else the cushion and its history stay as they were.
  claim if not old @is_dragging() and old @board.bends != win and @board.level.allows(win) {
    @rests_at(win)
  } else {
    identical(@board, old @board) and identical(@history, old @history)
  }

  // A piece is blamed just when it's all that keeps the pegs from going back.
  claim (result is not none) == (old @can_return_to(win) and not @board.level.allows(win))

  if not @can_return_to(win) { return none }
  @obstacle = @board.level.obstruction(win)
  if @obstacle is not none { return @obstacle }
  @history.record(@settled())
  @put_pegs_at(win)
  none
}

// Brings back both the pieces and the pegs.
fn Game.restore(edit self, setup: Setup) {
  if @arrangement is some(now) and setup.arrangement is some(pieces) {
    // Its position may now be another piece's.
    if pieces.pieces.size != now.pieces.size { @selected_piece = none }
    @phase = :resting
    @rebuild_board(pieces, setup.bends)
  }

  @put_pegs_at(setup.bends)
}

// Moves no piece, and ends whatever was under way: a drag, a roll or a run of nudges.
fn Game.put_pegs_at(edit self, bends: [Int]) {
  claim if @board.level.allows(bends) { @rests_at(bends) }

  @phase = :resting
  @refusal = none
  @last_nudged = none
  @obstacle = @board.bend_toward(bends)
}

// The cushion is at rest in this shape.
spec fn Game.rests_at(self, bends: [Int]) -> Bool { @phase is :resting and @board.bends == bends }
