// A table that a player has made, as it's saved and as a link holds it. Either could have been
// tampered with, so it's checked each time that it's opened.
import json { Json }
import unicode
import ../levels/catalog { levels }
import ../rules/arrangement { Arrangement }
import ../rules/board { Board, is_won_by }
import ../rules/game { Game }
import ../rules/level { Knot, Level }

// `original` names the level whose rails, pegs and tracks it has.
pub data Design { name: Text, original: Text, arrangement: Arrangement, bends: List<Int> }
pub Design is Json

pub type Flaw = damaged | not_won | won_unbent

pub fn Design.of(name: Str, original: Str, board: Board) -> Design {
  Design { name, original, arrangement: Arrangement.of(board.level), bends: board.bends }
}

// What was typed, without the space round it, if that's 1 to 40 characters.
pub fn name_from(typed: Str) -> Text? {
  name = unicode.trim(typed)
  if 1 <= name.char_count() <= 40 { name } else { none }
}

// The table as its maker plays it. It's none if it's damaged.
pub fn Design.game(self) -> Game? {
  level = Level {
    ..try @frame(),
    brief: "Arrange the pieces, and win it to share it.",
    discovery: "Share it, or arrange it some more.",
  }

  Game.own(level, @arrangement, @bends)
}

// It starts with an allowed cushion that doesn't win, and its hint is one that does.
pub spec fn is_fair(level: Level) -> Bool {
  level.allows(level.unbent())
    and not is_won_by(level, level.unbent())
    and is_won_by(level, level.answer())
}

// The table as a level for someone else to play, with the maker's cushion as its answer. It's none
// if it's damaged.
pub fn Design.level(self) -> Level? {
  frame = try @frame()
  if @arrangement.refusal(frame, @bends) is not none { return none }
  Level {
    ..@arrangement.put_on(frame),
    brief: "Its maker found a cushion that wins. Can you?",
    discovery: "Make a table from it, and send one back.",
  }
}

// That level, if it's fit to share.
pub fn Design.puzzle(self) -> Level fails Flaw {
  claim if succeeds { is_fair(result) and result.answer() == @bends }
  claim if succeeds { identical(some(result), @level()) }

  // Only its words differ from the maker's own table, so the same cushion makes the same paths.
  claim if succeeds {
    @game() is some(own) and identical(own.board.level, Level {
      ..result,
      brief: own.board.level.brief,
      discovery: own.board.level.discovery,
    })
  }

  level = @level() else fail Flaw.damaged
  if not is_solved_at(level, level.answer()) { fail Flaw.not_won }
  if is_solved_at(level, level.unbent()) { fail Flaw.won_unbent }
  level
}

fn is_solved_at(level: Level, bends: [Int]) -> Bool fails Flaw {
  board = Board.shaped(level, bends) else fail Flaw.damaged
  board.is_solved()
}

// The original under this table's name, with this cushion as its answer.
fn Design.frame(self) -> Level? {
  original = try levels.first_where(level => level.name == @original)
  if name_from(@name) != @name or @bends.size != original.knots.size { return none }
  if not has_only_fans_from(@arrangement, Arrangement.of(original)) { return none }
  knots = List.filled_by(@bends.size, i => Knot { ..original.knots[i], answer: @bends[i] })
  Level { ..original, name: @name, knots }
}

// A parallel or converging fan can't be added or reshaped, so it has to be one of the original's.
fn has_only_fans_from(arrangement: Arrangement, original: Arrangement) -> Bool {
  (shapes, given) = (
    arrangement.pieces.filter_map(piece => piece.fixed_shape()),
    original.pieces.filter_map(piece => piece.fixed_shape()),
  )
  shapes.all(shape => shapes.count(it => it == shape) <= given.count(it => it == shape))
}
