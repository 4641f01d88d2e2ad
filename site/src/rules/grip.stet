// What a press takes hold of: one peg, or the rail of a whole stretch.
import ./board { Board }
import ./geometry { Point, distance }
import ./level { Level, rail_width }

// The pegs that move together, and the way to pull so that they slide outward.
pub data Grip { pegs: List<Int>, outward: Point }

// A peg's handle can be taken from as far away as `reach`.
pub fn Grip.at(board: Board, spot: Point, reach: F64) -> Grip? {
  if grip_on_peg(board, spot, reach) is some(grip) { grip } else { grip_on_rail(board, spot) }
}

fn grip_on_peg(board: Board, spot: Point, reach: F64) -> Grip? {
  nearest = try board.level.pegs().min_by(peg => distance(board.handle(peg), spot))
  if distance(board.handle(nearest), spot) > reach { return none }
  Grip { pegs: [nearest], outward: board.level.knots[nearest].outward }
}

fn grip_on_rail(board: Board, spot: Point) -> Grip? {
  for i, curve in board.table.outline.curves {
    if not board.level.is_flexible(i) { continue }
    for step in 0..=40 {
      t = F64(step) / 40.0
      outward = -curve.tangent(t).perpendicular()
      if distance(curve.at(t) + outward * (rail_width * 0.65), spot) < rail_width * 0.45 {
        return Grip { pegs: pegs_of_stretch(board.level, i), outward }
      }
    }
  }

  none
}

// A stretch is a run of flexible curves. None goes on past the end of the list, unless it's a loop.
fn pegs_of_stretch(level: Level, curve: Int) -> List<Int> {
  var first = curve, last = curve
  while first > 0 and level.is_flexible(first - 1) { first -= 1 }
  while last < level.knots.size and level.is_flexible(last) { last += 1 }
  level.pegs().filter(peg => first <= peg <= last)
}

// The pegs all stop when one gets to the end of its track, so that a stretch keeps its shape.
pub fn Grip.pulled(self, level: Level, before: [Int], pull: Point) -> List<Int> {
  var slide = @outward.dot(pull).round().to_int_clamped()
  for peg in @pegs {
    slide = slide.clamp(level.knots[peg].low - before[peg], level.knots[peg].high - before[peg])
  }

  List.filled_by(before.size, i => if @pegs.has(i) { before[i] + slide } else { before[i] })
}
