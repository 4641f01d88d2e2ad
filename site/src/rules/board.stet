// A level with its cushion bent into some shape, and the shots that follow from that shape.
import ./geometry { Disc, Point }
import ./level { Level }
import ./shot { Shot, Table, is_potted, trace_shot }

pub type Board {
  pub readonly level: Level,
  pub readonly bends: List<Int>,
  pub readonly table: Table,
  pub readonly shots: List<Shot>,
}
  // Every peg is on its track, and the cushion is clear of every obstacle.
  claim @bends.size == @level.knots.size
  claim every i, knot in @level.knots { knot.low <= @bends[i] <= knot.high }
  claim @level.obstruction(@bends) is none
  claim @level.allows(@bends)
  // The shots are never out of date, and each is what its ball would do alone on the table.
  claim identical(@table, @level.table(@bends))
  claim identical(@shots, @level.balls().map(ball => trace_shot(@table, ball, @level.bounces)))
  claim every shot in @shots { shot.scores() == is_potted(shot, @level.bounces) }

// Returns none if the level doesn't allow that shape.
pub fn Board.shaped(level: Level, bends: [Int]) -> Board? {
  claim (result is not none) == level.allows(bends)
  claim if result is some(board) { identical(board.level, level) and board.bends == bends }

  if not level.allows(bends) { return none }
  table = level.table(bends)
  shots = level.balls().map(ball => trace_shot(table, ball, level.bounces))
  Board { level: copy level, bends, table, shots }
}

pub fn Board.new(level: Level) -> Board {
  claim identical(result.level, level) and result.bends == level.unbent()

  Board.shaped(level, level.unbent()) else panic("a level starts clear of its obstacles")
}

pub fn Board.handle(self, peg: Int) -> Point { @level.knots[peg].handle(@bends[peg]) }

pub fn Board.score(self) -> Int {
  claim result == @shots.count(shot => is_potted(shot, @level.bounces))

  @shots.count(shot => shot.scores())
}

pub fn Board.is_solved(self) -> Bool {
  claim result == every shot in @shots { is_potted(shot, @level.bounces) }

  @shots.all(shot => shot.scores())
}

pub spec fn is_won_by(level: Level, bends: [Int]) -> Bool {
  Board.shaped(level, bends) is some(board) and board.is_solved()
}

// Bends the cushion as far toward `wanted` as its tracks and obstacles let it go. Returns the
// obstacle that stopped it, if one did.
pub fn Board.bend_toward(edit self, wanted: [Int]) -> Disc? {
  require wanted.size == @bends.size
  claim identical(@level, old @level)

  // It always gets to a shape that's allowed, which undo, reset and cancel rely on.
  claim if @level.allows(wanted) { @bends == wanted and result is none }

  // No peg goes the wrong way or too far, and only an obstacle holds one back on its track.
  claim every i, bend in @bends {
    min(old @bends[i], wanted[i]) <= bend <= max(old @bends[i], wanted[i])
  }

  claim if result is none {
    every i, knot in @level.knots { @bends[i] == wanted[i].clamp(knot.low, knot.high) }
  }

  claim if @bends == old @bends { identical(self, old self) }

  goal =
    List.filled_by(wanted.size, i => wanted[i].clamp(@level.knots[i].low, @level.knots[i].high))
  prove if @level.allows(wanted) { goal == wanted }
  (reached, obstacle) = approach(@level, @bends, goal)
  self = Board.shaped(@level, reached) else panic("the approach ends on a shape that's allowed")
  obstacle
}

// Does the same, but a peg that an obstacle stops doesn't hold back the others.
pub fn Board.bend_each_toward(edit self, wanted: [Int]) -> Disc? {
  require wanted.size == @bends.size
  claim identical(@level, old @level)
  claim if @level.allows(wanted) { @bends == wanted and result is none }
  claim every i, bend in @bends {
    min(old @bends[i], wanted[i]) <= bend <= max(old @bends[i], wanted[i])
  }

  // No peg is left short of its place if it could go any nearer.
  claim every peg in 0..@bends.size { step_toward(@level, @bends, peg, wanted[peg]) is none }

  obstacle = @bend_toward(wanted)
  var bends = copy @bends
  while any_step_toward(@level, bends, wanted) is some(nearer) { bends = nearer }
  self = Board.shaped(@level, bends) else panic("each step ends on a shape that's allowed")
  obstacle
}

fn any_step_toward(level: Level, bends: [Int], wanted: [Int]) -> List<Int>? {
  for peg in 0..bends.size {
    if step_toward(level, bends, peg, wanted[peg]) is some(nearer) { return nearer }
  }

  none
}

fn step_toward(level: Level, bends: [Int], peg: Int, wanted: Int) -> List<Int>? {
  require 0 <= peg < bends.size

  // It's none only if the peg is there already, or if the level doesn't allow its next step.
  claim if result is none and bends[peg] != wanted {
    any refused: List<Int> {
      refused == bends[..peg] + [bends[peg] + (wanted - bends[peg]).sign()] + bends[peg + 1..]
        and not level.allows(refused)
    }
  }

  if bends[peg] == wanted { return none }
  var nearer: List<Int> = bends
  nearer[peg] += if bends[peg] < wanted { 1 } else { -1 }
  if level.allows(nearer) { nearer } else { none }
}

// If the goal is obstructed, this creeps toward it, and returns the last shape that was clear.
fn approach(level: Level, start: [Int], goal: [Int]) -> (List<Int>, Disc?) {
  if level.obstruction(goal) is none { return (goal, none) }
  steps = List.filled_by(start.size, i => (goal[i] - start[i]).abs()).max() else 0
  var reached: List<Int> = start
  for step in 1..=steps {
    next = List.filled_by(start.size, i => start[i] + (goal[i] - start[i]) * step / steps)
    if level.obstruction(next) is some(obstacle) { return (reached, obstacle) }
    reached = next
  }

  (reached, none)
}
