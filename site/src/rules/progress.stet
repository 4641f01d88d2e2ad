// What the player has done on each level. Levels go by name, so that they can be reordered.
import json { Json }
import ./board { Board, is_won_by }
import ./level { Level }

pub type Medal = unsolved | hinted | unaided
pub Medal is Json

pub data Record {
  bends: List<Int> = [],
  medal: Medal = :unsolved,
  has_seen_hint: Bool = false,
  // Read it by `last_win`, since a save from before My win has none.
  win: List<Int>? = none,
}

pub Record is Json { is_saved = true }

pub data Progress { records: Map<Text, Record> = Map() }

// The last cushion with which the level stood won. Every win leaves a medal, so without one there's
// no win to go back to, and going back can never earn one.
pub fn Record.last_win(self, level: Level) -> List<Int>? {
  // With no win on record, it's the saved cushion just when that wins.
  claim if @win is none and @medal != :unsolved {
    result == if is_won_by(level, @bends) { some(@bends) } else { none }
  }

  if @medal == :unsolved { return none }
  if @win is some(win) { return win }
  if (try Board.shaped(level, @bends)).is_solved() { @bends } else { none }
}

pub fn Record.update(edit self, board: Board) {
  // A medal is only earned by solving the level.
  claim if not board.is_solved() { @medal == old @medal } else { @medal != :unsolved }

  // The first win settles it for good, and earns a star just when the hint hasn't been seen.
  claim if old @medal != :unsolved { @medal == old @medal }
  claim if old @medal == :unsolved and board.is_solved() {
    (@medal == :unaided) == not old @has_seen_hint
  }

  claim @has_seen_hint == old @has_seen_hint and @bends == board.bends

  // A win is remembered, and nothing else replaces it.
  claim @last_win(board.level)
    == if board.is_solved() { some(board.bends) } else { old @last_win(board.level) }

  // Wherever there's a win to go back to, going back can't change the medal.
  claim if old @last_win(board.level) is not none { @medal == old @medal }

  @win = if board.is_solved() { copy board.bends } else { @last_win(board.level) }
  @bends = copy board.bends
  if board.is_solved() and @medal == :unsolved {
    @medal = if @has_seen_hint { :hinted } else { :unaided }
  }
}

// For the claims, which can't call a function that edits.
pub fn updated(take record: Record, board: Board) -> Record {
  record.update(board)
  record
}

spec fn Progress.record(self, level_name: Str) -> Record { @records.get(level_name) else Record {} }

spec fn agree_except_on(level_name: Str, before: Progress, after: Progress) -> Bool {
  every name: Text {
    name == level_name or before.records.get(name) == after.records.get(name)
  }
}

// Each of these records takes the place of its level's.
pub fn Progress.updated_by(take self, newer: Map<Text, Record>) -> Progress {
  claim every name: Text {
    result.records.get(name)
      == if newer.has(name) { newer.get(name) } else { old @records.get(name) }
  }

  for name, record in newer { @records[name] = record }
  self
}

pub fn Progress.remember(edit self, board: Board) {
  claim @record(board.level.name) == updated(old @record(board.level.name), board)
  claim agree_except_on(board.level.name, old self, self)

  @records.get_or_insert(board.level.name, Record {}).update(board)
}

pub fn Progress.remember_hint(edit self, level_name: Str) {
  claim @record(level_name) == Record { ..old @record(level_name), has_seen_hint: true }
  claim agree_except_on(level_name, old self, self)

  @records.get_or_insert(level_name, Record {}).has_seen_hint = true
}

pub fn Progress.medal(self, level: Level) -> Medal {
  claim result == @record(level.name).medal

  @records.get(level.name)?.medal else :unsolved
}

pub fn Progress.last_win(self, level: Level) -> List<Int>? {
  claim result == @record(level.name).last_win(level)

  (try @records.get(level.name)).last_win(level)
}

// The level as it was left. A saved shape that the level doesn't allow is ignored.
pub fn Progress.resume(self, level: Level) -> Board {
  claim identical(result.level, level)
  claim if @records.get(level.name) is some(saved) and level.allows(saved.bends) {
    result.bends == saved.bends
  } else {
    result.bends == level.unbent()
  }

  @saved_board(level) else Board(level)
}

pub fn Progress.saved_board(self, level: Level) -> Board? {
  record = try @records.get(level.name)
  Board.shaped(level, record.bends)
}
