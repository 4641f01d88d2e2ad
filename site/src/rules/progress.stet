// What's kept between visits. Levels go by name, so that they can be reordered.
import json { Json }
import ./board { Board }
import ./level { Level }

// From the worst to the best.
pub type Medal = unsolved | hinted | unaided
pub Medal is Json

pub data Record { bends: List<Int> = [], medal: Medal = :unsolved, has_seen_hint: Bool = false }
pub Record is Json

pub data Progress { last_opened: Text = "", records: Map<Text, Record> = Map() }
pub Progress is Json

pub fn Record.update(edit self, board: Board) {
  // A medal is only earned by solving the level, and is never lost or lowered.
  claim if not board.is_solved() { @medal == old @medal } else { @medal != :unsolved }
  claim Int(@medal) >= Int(old @medal)

  @bends = copy board.bends
  if board.is_solved() and @medal == :unsolved {
    @medal = if @has_seen_hint { :hinted } else { :unaided }
  }
}

pub fn Progress.remember(edit self, board: Board) {
  @records.get_or_insert(board.level.name, Record {}).update(board)
}

pub fn Progress.remember_hint(edit self, level_name: Str) {
  @records.get_or_insert(level_name, Record {}).has_seen_hint = true
}

pub fn Progress.medal(self, level: Level) -> Medal {
  @records.get(level.name)?.medal else :unsolved
}

// The level as it was left. A saved shape that the level doesn't allow is ignored.
pub fn Progress.resume(self, level: Level) -> Board {
  record = @records.get(level.name) else return Board(level)
  Board.shaped(level, record.bends) else Board(level)
}
