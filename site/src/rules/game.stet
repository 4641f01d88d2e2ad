// One level in play: its board, what the player is doing to it, and what can be undone.
import extra/undo { History }
import ./board { Board }
import ./geometry { Disc, Point }
import ./gesture { Gesture }
import ./roll

// The balls never roll while the cushion is being bent, so their paths can't change under them.
pub type Phase = resting | bending(Gesture) | rolling(seconds: F64)

pub type Game {
  pub readonly board: Board,
  pub readonly phase: Phase = :resting,
  // The obstacle that stopped the latest bend.
  pub readonly obstacle: Disc? = none,
  history: History<List<Int>> = History.new(),
  // A run of nudges to one peg is one step to undo. A win ends the run, so undo can't skip it.
  last_nudged: Int? = none,
}
  // A gesture can always be taken back.
  claim if @phase is :bending(held) { @board.level.allows(held.before) }
  claim every method { identical(@board.level, old @board.level) }
  // No path changes under a rolling ball. A new shape ends the roll, or wins and starts afresh.
  claim every method {
    if @is_rolling() {
      identical(@board, old @board) or (@board.is_solved() and @phase == :rolling(0.0))
    }
  }
  // A shape is never settled, and so saved, in the middle of a gesture.
  claim every method {
    if @is_bending() { @settled_bends() == old @settled_bends() }
  }

// The cushion is at rest in this shape.
spec fn Game.rests_at(self, bends: [Int]) -> Bool { @phase is :resting and @board.bends == bends }

pub fn Game.new(take board: Board) -> Game { Game { board } }

pub fn Game.is_bending(self) -> Bool { @phase is :bending(_) }

pub fn Game.is_held_by(self, pointer: Int) -> Bool {
  @phase is :bending(held) and held.pointer == pointer
}

pub fn Game.is_rolling(self) -> Bool { @phase is :rolling(_) }
pub fn Game.is_won(self) -> Bool { @board.is_solved() and not @is_bending() }
pub fn Game.can_undo(self) -> Bool { @history.can_undo() and not @is_bending() }
pub fn Game.can_redo(self) -> Bool { @history.can_redo() and not @is_bending() }
pub fn Game.can_reset(self) -> Bool { @board.bends != @board.level.unbent() and not @is_bending() }

// The cushion's shape, leaving out a gesture that may yet be canceled.
pub fn Game.settled_bends(self) -> List<Int> {
  if @phase is :bending(held) { held.before } else { @board.bends }
}

pub fn Game.held_pegs(self) -> List<Int> {
  if @phase is :bending(held) and held.grip is some(grip) { grip.pegs } else { [] }
}

// While one pointer is down, any other is ignored.
pub fn Game.press(edit self, pointer: Int, at: Point, reach: F64) {
  if not @is_bending() { @phase = :bending(Gesture(@board, pointer, at, reach)) }
}

pub fn Game.drag(edit self, pointer: Int, to: Point, is_fine: Bool = false) {
  if edit @phase is :bending(held) and held.pointer == pointer {
    held.move_to(to, is_fine)
    wanted = held.wanted(@board.level)

    // A stretch that's gripped keeps its shape, so its pegs all stop together.
    @obstacle = if held.grip is none {
      @board.bend_each_toward(wanted)
    } else {
      @board.bend_toward(wanted)
    }
  }
}

pub fn Game.lift(edit self, pointer: Int) {
  claim identical(@board, old @board)

  // Letting go releases the balls just when the table is solved.
  claim if old @is_held_by(pointer) {
    @phase == if @board.is_solved() { :rolling(0.0) } else { :resting }
  }

  :bending(held) = copy @phase else return
  if held.pointer != pointer { return }
  @release_if_solved()
  @obstacle = none
  if held.before == @board.bends { return }
  @history.record(held.before)
  @last_nudged = none
}

// Puts the cushion back as it was before the gesture.
pub fn Game.cancel(edit self) {
  claim if old @is_bending() { @rests_at(old @settled_bends()) } else { identical(self, old self) }

  if @phase is :bending(held) { @restore(copy held.before) }
}

pub fn Game.nudge(edit self, peg: Int, step: Int) {
  claim if @board.bends != old @board.bends {
    @phase == if @board.is_solved() { :rolling(0.0) } else { :resting }
  }

  if @is_bending() { return }
  before = copy @board.bends
  var wanted = copy before
  wanted[peg] += step
  @obstacle = @board.bend_toward(wanted)
  if before == @board.bends { return }
  if @last_nudged != peg { @history.record(before) }
  @last_nudged = if @board.is_solved() { none } else { peg }
  @release_if_solved()
}

pub fn Game.reset(edit self) {
  claim if old @can_reset() and @board.level.allows(@board.level.unbent()) {
    @rests_at(@board.level.unbent())
  }

  if not @can_reset() { return }
  @history.record(@board.bends)
  @restore(@board.level.unbent())
}

pub fn Game.undo(edit self) {
  spec earlier = shape_before(old @history, old @board.bends)
  claim if old @can_undo() and @board.level.allows(earlier) { @rests_at(earlier) }

  var bends = copy @board.bends
  if @can_undo() and @history.undo(edit bends) { @restore(bends) }
}

pub fn Game.redo(edit self) {
  spec later = shape_after(old @history, old @board.bends)
  claim if old @can_redo() and @board.level.allows(later) { @rests_at(later) }

  var bends = copy @board.bends
  if @can_redo() and @history.redo(edit bends) { @restore(bends) }
}

// For those claims, the shapes that the history holds on either side of this one.
fn shape_before(take history: History<List<Int>>, take bends: List<Int>) -> List<Int> {
  history.undo(edit bends)
  bends
}

fn shape_after(take history: History<List<Int>>, take bends: List<Int>) -> List<Int> {
  history.redo(edit bends)
  bends
}

pub fn Game.shoot(edit self) {
  claim identical(@board, old @board)
  claim old @is_bending() or @phase == :rolling(0.0)

  if not @is_bending() { @phase = :rolling(0.0) }
}

pub fn Game.pass_time(edit self, seconds: F64) {
  claim identical(@board, old @board)
  claim if old @phase is :rolling(so_far) and so_far + seconds < roll.duration(@board) {
    @phase == :rolling(so_far + seconds)
  }

  :rolling(before) = @phase else return
  now = before + seconds
  @phase = if now < roll.duration(@board) { :rolling(now) } else { :resting }
}

fn Game.release_if_solved(edit self) {
  @phase = if @board.is_solved() { :rolling(0.0) } else { :resting }
}

fn Game.restore(edit self, bends: [Int]) {
  @phase = :resting
  @last_nudged = none
  @obstacle = @board.bend_toward(bends)
}
