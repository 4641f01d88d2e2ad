// Bending the cushion, by a drag or by the arrow keys.
part of game

pub fn Game.held_pegs(self) -> List<Int> {
  if @phase is :bending(held) and held.grip is some(grip) { grip.pegs } else { [] }
}

// While one pointer is down, any other is ignored.
pub fn Game.press(edit self, pointer: Int, at: Point, reach: F64) {
  if @is_dragging() { return }
  @phase = :bending(CushionDrag(@board, pointer, at, reach))
  @refusal = none
}

fn Game.drag_cushion(edit self, to: Point, is_fine: Bool) {
  if edit @phase is :bending(held) {
    held.move_to(to, is_fine)
    wanted = held.wanted(@board.level)

    // A stretch that's gripped keeps its shape, so its pegs all stop together.
    @obstacle = if held.grip is none {
      @board.bend_each_toward(wanted)
    } else {
      @board.bend_toward(wanted)
    }
  }
}

fn Game.let_go_of_cushion(edit self, before: [Int]) {
  @release_if_solved()
  @obstacle = none
  if before == @board.bends { return }
  @history.record(Setup { arrangement: @arrangement, bends: before })
  @last_nudged = none
}

pub fn Game.nudge(edit self, peg: Int, step: Int) {
  claim if @board.bends != old @board.bends {
    @phase == if @board.is_solved() { :rolling(0.0) } else { :resting }
  }

  if @is_dragging() { return }
  before = copy @board.bends
  var wanted = copy before
  wanted[peg] += step
  @obstacle = @board.bend_toward(wanted)
  @refusal = none
  if before == @board.bends { return }
  if @last_nudged != peg {
    @history.record(Setup { arrangement: @arrangement, bends: before })
  }

  @last_nudged = if @board.is_solved() { none } else { peg }
  @release_if_solved()
}
