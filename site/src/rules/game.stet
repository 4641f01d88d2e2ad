// One level in play: its board, what the player is doing to it, and what can be undone.
import extra/undo { History }
import ./arrangement { Arrangement, Refusal }
import ./board { Board }
import ./carry { Carry }
import ./change { Change }
import ./cushion_drag { CushionDrag }
import ./geometry { Disc, Point }
import ./level { Level }
import ./roll

// A drag is either bending the cushion or carrying a piece. The balls never roll during one, so
// their paths can't change under them.
pub type Phase = resting | bending(CushionDrag) | carrying(Carry) | rolling(seconds: F64)

// All that a move can change, and so what's saved and what undo brings back.
pub data Setup { arrangement: Arrangement?, bends: List<Int> }

pub type Game {
  pub readonly board: Board,
  // Only a table of the player's own has one.
  pub readonly arrangement: Arrangement? = none,
  pub readonly selected_piece: Int? = none,
  // Why the latest change to the pieces wasn't made.
  pub readonly refusal: Refusal? = none,
  pub readonly phase: Phase = :resting,
  // The obstacle that stopped the latest bend.
  pub readonly obstacle: Disc? = none,
  history: History<Setup> = History.new(),
  // A run of nudges to one peg is one step to undo. A win ends the run, so undo can't skip it.
  last_nudged: Int? = none,
}
  // A drag can always be taken back.
  claim if @phase is :bending(held) { @board.level.allows(held.before) }
  claim if @phase is :carrying(_) { @arrangement is not none }
  // Only a table of the player's own ever changes, and even that keeps its rails, pegs and tracks.
  claim every method {
    if old @arrangement is none {
      @arrangement is none and identical(@board.level, old @board.level)
    } else {
      @arrangement is not none and identical(@board.level.knots, old @board.level.knots)
    }
  }
  // Its pieces keep the rules, and are the ones on the board.
  claim if @arrangement is some(pieces) {
    pieces.keeps_limits()
      and pieces.is_spaced()
      and @board.level.allows(@board.level.unbent())
      and identical(@board.level, pieces.put_on(@board.level))
  }
  // No path changes under a rolling ball. A new shape ends the roll, or wins and starts afresh.
  claim every method {
    if @is_rolling() {
      identical(@board, old @board) or (@board.is_solved() and @phase == :rolling(0.0))
    }
  }
  // Nothing is ever settled, and so saved, in the middle of a drag.
  claim every method {
    if @is_dragging() { @settled() == old @settled() }
  }

// The cushion is at rest in this shape.
spec fn Game.rests_at(self, bends: [Int]) -> Bool { @phase is :resting and @board.bends == bends }

pub fn Game.new(take board: Board) -> Game { Game { board } }

// A table of the player's own, with this level's cushion.
pub fn Game.own(level: Level, arrangement: Arrangement, bends: [Int]) -> Game? {
  Game { board: try arrangement.board(level, bends), arrangement }
}

pub fn Game.is_bending(self) -> Bool { @phase is :bending(_) }
pub fn Game.is_dragging(self) -> Bool { @is_bending() or @phase is :carrying(_) }

pub fn Game.is_held_by(self, pointer: Int) -> Bool {
  match @phase {
    :bending(held) => held.pointer == pointer
    :carrying(held) => held.pointer == pointer
    :resting | :rolling(_) => false
  }
}

pub fn Game.is_rolling(self) -> Bool { @phase is :rolling(_) }
pub fn Game.is_won(self) -> Bool { @board.is_solved() and not @is_dragging() }
pub fn Game.can_undo(self) -> Bool { @history.can_undo() and not @is_dragging() }
pub fn Game.can_redo(self) -> Bool { @history.can_redo() and not @is_dragging() }
pub fn Game.can_reset(self) -> Bool { @board.bends != @board.level.unbent() and not @is_dragging() }

// A win that's off the tracks can only have come from a damaged save.
pub fn Game.can_return_to(self, win: [Int]) -> Bool {
  @board.bends != win and not @is_dragging() and @board.level.is_on_tracks(win)
}

// The cushion's shape, leaving out a drag that may yet be canceled.
pub fn Game.settled_bends(self) -> List<Int> {
  if @phase is :bending(held) { held.before } else { @board.bends }
}

pub fn Game.settled(self) -> Setup {
  arrangement = if @phase is :carrying(held) { some(copy held.before) } else { copy @arrangement }
  Setup { arrangement, bends: @settled_bends() }
}

pub fn Game.held_pegs(self) -> List<Int> {
  if @phase is :bending(held) and held.grip is some(grip) { grip.pegs } else { [] }
}

// While one pointer is down, any other is ignored.
pub fn Game.press(edit self, pointer: Int, at: Point, reach: F64) {
  if @is_dragging() { return }
  @phase = :bending(CushionDrag(@board, pointer, at, reach))
  @refusal = none
}

// Selects the piece that's there and takes hold of it, or else selects nothing.
pub fn Game.pick_up(edit self, pointer: Int, at: Point, reach: F64) {
  pieces = copy @arrangement else return
  if @is_dragging() { return }
  picked = Carry.start(pieces, pointer, at, reach)
  @select(picked?.piece)
  if picked is some(held) { @phase = :carrying(held) }
}

pub fn Game.drag(edit self, pointer: Int, to: Point, is_fine: Bool = false) {
  if not @is_held_by(pointer) { return }
  if @is_bending() { @drag_cushion(to, is_fine) } else { @drag_piece(to, is_fine) }
}

fn Game.drag_piece(edit self, to: Point, is_fine: Bool) {
  if edit @phase is :carrying(held) {
    held.move_to(to, is_fine)
    wanted = held.wanted()
    @propose(wanted)
  }
}

fn Game.drag_cushion(edit self, to: Point, is_fine: Bool) {
  if edit @phase is :bending(held) {
    held.move_to(to, is_fine)
    wanted = held.wanted(@board.level)

    // A stretch that's gripped keeps its shape, so its pegs all stop together.
    @obstacle = if held.grip is none {
      @board.bend_each_toward(wanted)
    } else {
      @board.bend_toward(wanted)
    }
  }
}

pub fn Game.lift(edit self, pointer: Int) {
  claim identical(@board, old @board)

  // Letting go of the cushion releases the balls just when the table is solved.
  claim if old @is_held_by(pointer) {
    @phase == if old @is_bending() and @board.is_solved() { :rolling(0.0) } else { :resting }
  }

  match copy @phase {
    :bending(held) if held.pointer == pointer => @let_go_of_cushion(held.before)
    :carrying(held) if held.pointer == pointer => @put_piece_down(held.before)
    else => {}
  }
}

fn Game.let_go_of_cushion(edit self, before: [Int]) {
  @release_if_solved()
  @obstacle = none
  if before == @board.bends { return }
  @history.record(Setup { arrangement: @arrangement, bends: before })
  @last_nudged = none
}

fn Game.put_piece_down(edit self, before: Arrangement) {
  @phase = :resting
  if @arrangement != before { @record_rearranging(before) }
}

// Puts the cushion or the piece back as it was before the drag.
pub fn Game.cancel(edit self) {
  claim if old @is_dragging() { @rests_at(old @settled_bends()) } else { identical(self, old self) }
  claim @settled() == old @settled()

  if @phase is :bending(held) { @put_pegs_at(copy held.before) }
  if @phase is :carrying(_) { @restore(@settled()) }
}

pub fn Game.nudge(edit self, peg: Int, step: Int) {
  claim if @board.bends != old @board.bends {
    @phase == if @board.is_solved() { :rolling(0.0) } else { :resting }
  }

  if @is_dragging() { return }
  before = copy @board.bends
  var wanted = copy before
  wanted[peg] += step
  @obstacle = @board.bend_toward(wanted)
  @refusal = none
  if before == @board.bends { return }
  if @last_nudged != peg {
    @history.record(Setup { arrangement: @arrangement, bends: before })
  }

  @last_nudged = if @board.is_solved() { none } else { peg }
  @release_if_solved()
}

pub fn Game.select(edit self, piece: Int?) {
  if @is_dragging() or piece == @selected_piece { return }
  @selected_piece = piece
  @refusal = none
}

pub fn Game.rearrange(edit self, change: Change) {
  claim @board.bends == old @board.bends
  claim if @arrangement != old @arrangement { @phase is :resting and @refusal is none }

  // A change is made just when it keeps the rules, and otherwise the reason is given.
  claim if old @arrangement is some(pieces)
      and not old @is_dragging()
      and change.applied_to(pieces, old @board) returns changed {
    @refusal == changed.refusal(old @board.level, @board.bends)
      and @arrangement == if @refusal is none { changed } else { pieces }
  }

  before = copy @arrangement else return
  if @is_dragging() { return }
  wanted = change.applied_to(before, @board) catch refusal { return @refuse(refusal) }

  @propose(wanted)
  if @arrangement == before { return }
  if change is :add(_) { @selected_piece = before.pieces.size }
  if change is :remove(_) { @selected_piece = none }
  @record_rearranging(before)
}

pub fn Game.refuse(edit self, refusal: Refusal) { @refusal = refusal }

// Takes these pieces if they keep the rules, and otherwise notes why not.
fn Game.propose(edit self, wanted: Arrangement) {
  proved require @arrangement is not none and not @is_bending()
  claim @refusal == wanted.refusal(old @board.level, old @board.bends)
  claim @arrangement == if @refusal is none { some(wanted) } else { old @arrangement }

  @refusal = wanted.refusal(@board.level, @board.bends)
  if @refusal is not none or @arrangement == wanted { return }
  if @is_rolling() { @phase = :resting }
  @rebuild_board(wanted, copy @board.bends)
}

// Makes it one step to undo.
fn Game.record_rearranging(edit self, take before: Arrangement) {
  @phase = :resting
  @obstacle = none
  @last_nudged = none
  @history.record(Setup { arrangement: before, bends: @board.bends })
}

pub fn Game.reset(edit self) {
  claim @arrangement == old @arrangement
  claim if old @can_reset() and @board.level.allows(@board.level.unbent()) {
    @rests_at(@board.level.unbent())
  }

  if not @can_reset() { return }
  @history.record(@settled())
  @put_pegs_at(@board.level.unbent())
}

// Puts the pegs back as they were in an earlier win. If a piece has since been put in that
// cushion's way, it moves none of them, and returns that piece, which becomes the obstacle.
pub fn Game.return_to(edit self, win: [Int]) -> ignorable Disc? {
  // It never moves a piece, and never releases the balls.
  claim @arrangement == old @arrangement and identical(@board.level, old @board.level)
  claim if @is_rolling() { identical(@phase, old @phase) }

  // Every peg gets there and any roll ends, or else the cushion and its history stay as they were.
  claim if not old @is_dragging() and old @board.bends != win and @board.level.allows(win) {
    @rests_at(win)
  } else {
    identical(@board, old @board) and identical(@history, old @history)
  }

  // A piece is blamed just when it's all that keeps the pegs from going back.
  claim (result is not none) == (old @can_return_to(win) and not @board.level.allows(win))

  if not @can_return_to(win) { return none }
  @obstacle = @board.level.obstruction(win)
  if @obstacle is not none { return @obstacle }
  @history.record(@settled())
  @put_pegs_at(win)
  none
}

pub fn Game.undo(edit self) {
  claim if old @can_undo() { @has_restored(setup_before(old @history, old @settled())) }

  var setup = @settled()
  if @can_undo() and @history.undo(edit setup) { @restore(setup) }
}

pub fn Game.redo(edit self) {
  claim if old @can_redo() { @has_restored(setup_after(old @history, old @settled())) }

  var setup = @settled()
  if @can_redo() and @history.redo(edit setup) { @restore(setup) }
}

// It has the setup's pieces, and its shape too if that's allowed.
spec fn Game.has_restored(self, setup: Setup) -> Bool {
  (@arrangement is none or setup.arrangement is none or @arrangement == setup.arrangement)
    and (not @board.level.allows(setup.bends) or @rests_at(setup.bends))
}

// For those claims, what the history holds on either side of this setup.
fn setup_before(take history: History<Setup>, take setup: Setup) -> Setup {
  history.undo(edit setup)
  setup
}

fn setup_after(take history: History<Setup>, take setup: Setup) -> Setup {
  history.redo(edit setup)
  setup
}

pub fn Game.shoot(edit self) {
  claim identical(@board, old @board)
  claim old @is_dragging() or @phase == :rolling(0.0)

  if not @is_dragging() { @phase = :rolling(0.0) }
}

pub fn Game.pass_time(edit self, seconds: F64) {
  claim identical(@board, old @board)
  claim if old @phase is :rolling(so_far) and so_far + seconds < roll.duration(@board) {
    @phase == :rolling(so_far + seconds)
  }

  :rolling(before) = @phase else return
  now = before + seconds
  @phase = if now < roll.duration(@board) { :rolling(now) } else { :resting }
}

fn Game.release_if_solved(edit self) {
  @phase = if @board.is_solved() { :rolling(0.0) } else { :resting }
}

// The pieces must have been checked against this shape.
fn Game.rebuild_board(edit self, pieces: Arrangement, bends: [Int]) {
  proved require @arrangement is not none and @phase is :resting | :carrying(_)
  proved require @phase is :resting or bends == @board.bends

  @board = pieces.board(@board.level, bends) else panic("these pieces have been checked")
  @arrangement = pieces
}

// Brings back both the pieces and the pegs.
fn Game.restore(edit self, setup: Setup) {
  if @arrangement is some(now) and setup.arrangement is some(pieces) {
    // Its position may now be another piece's.
    if pieces.pieces.size != now.pieces.size { @selected_piece = none }
    @phase = :resting
    @rebuild_board(pieces, setup.bends)
  }

  @put_pegs_at(setup.bends)
}

// Moves no piece, and ends whatever was under way: a drag, a roll or a run of nudges.
fn Game.put_pegs_at(edit self, bends: [Int]) {
  @phase = :resting
  @refusal = none
  @last_nudged = none
  @obstacle = @board.bend_toward(bends)
}
