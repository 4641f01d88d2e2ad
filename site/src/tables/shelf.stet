// My tables. They go by id and never by name, and are apart from the levels' progress.
import ../rules/arrangement { Arrangement }
import ../rules/board { Board }
import ../rules/game { Game }
import ../rules/progress { Medal, Record, updated }
import ./design { Design, name_from }

// All that's kept of one table. A win is never part of a design, since that goes in links. A shared
// table's design has its maker's cushion, and its record has this player's cushion and win.
pub type Kept = own(Design, win: List<Int>?) | shared(Design, Record)

pub fn Kept.design(self) -> Design {
  match self {
    :own(made, _) | :shared(made, _) => made
  }
}

pub fn Kept.medal(self) -> Medal {
  if self is :shared(_, record) { record.medal } else { :unsolved }
}

// The table as it was left. It's none if its save is damaged. A shared table that has been kept
// opens even if its link no longer would.
pub fn Kept.resume(self) -> Game? {
  // A shared table can't be arranged, and is unbent until the player has bent it.
  claim if self is :shared(made, record) and made.level() is some(level) {
    result is some(play)
      and play.arrangement is none
      and identical(play.board.level, level)
      and play.board.bends == if level.allows(record.bends) { record.bends } else { level.unbent() }
  }

  match self {
    :own(made, _) => made.game()
    :shared(made, record) => {
      level = try made.level()
      Game(Board.shaped(level, record.bends) else Board(level))
    }
  }
}

// The tables are in the order that they're listed.
pub data Shelf { tables: Map<Text, Kept> = Map() }

spec fn agree_except_on(id: Str, before: Shelf, after: Shelf) -> Bool {
  every other: Text {
    other == id or before.tables.get(other) == after.tables.get(other)
  }
}

pub fn Shelf.resume(self, id: Str) -> Game? { (try @tables.get(id)).resume() }

// The last cushion with which the table stood won.
pub fn Shelf.last_win(self, id: Str) -> List<Int>? {
  claim if @tables.get(id) is some(:own(made, win)) {
    result
      == if win is not none {
        win
      } else if made.game() is some(play) and play.board.is_solved() {
        some(made.bends)
      } else {
        none
      }
  }

  // A shared table's is the player's own, and never comes from its maker's cushion.
  claim if @tables.get(id) is some(:shared(made, record)) and made.level() is some(level) {
    result == record.last_win(level)
  }

  match try @tables.get(id) {
    :own(made, win) => last_own_win(made, win)
    :shared(made, record) => record.last_win(try made.level())
  }
}

// A new table, like one that was saved before My win, has only the cushion that it stands with, if
// that wins.
fn last_own_win(made: Design, on_record: List<Int>?) -> List<Int>? {
  if on_record is not none { return on_record }
  if (try made.game()).is_won() { made.bends } else { none }
}

pub fn Shelf.unused_name(self) -> Text {
  var number = 1
  while @tables.any((_, kept) => kept.design().name == "My table {number}") { number += 1 }
  "My table {number}"
}

// A table that's already there is left as it is.
pub fn Shelf.add(edit self, id: Str, kept: Kept) {
  claim @tables.get(id) == ((old @tables).get(id) else kept)
  claim agree_except_on(id, old self, self)

  if not @tables.has(id) { @tables[id] = kept }
}

pub fn Shelf.remember(edit self, id: Str, board: Board, pieces: Arrangement?) {
  claim agree_except_on(id, old self, self)

  // A deleted table doesn't come back, a shared one earns its medal as a level does and is never
  // rearranged, and one's own takes these pieces and this cushion.
  claim match (old @tables).get(id) {
    none => not @tables.has(id)
    some(:shared(made, record)) => @tables.get(id) == Kept.shared(made, updated(record, board))
    some(:own(made, _)) => @tables.get(id) is some(:own(now, _))
      and now.name == made.name
      and now.original == made.original
      and pieces == now.arrangement
      and board.bends == now.bends
  }

  // One's own remembers a win, and nothing else replaces that.
  claim if @tables.get(id) is some(:own(_, win)) {
    win == if board.is_solved() { some(board.bends) } else { old @last_win(id) }
  }

  edit kept = @tables.get(id) else return
  match edit kept {
    :own(made, win) => {
      win = if board.is_solved() { some(copy board.bends) } else { last_own_win(made, win) }
      made.arrangement = pieces else panic("a table of one's own has an arrangement")
      made.bends = board.bends
    }
    :shared(_, record) => record.update(board)
  }
}

pub fn Shelf.remember_hint(edit self, id: Str) {
  claim agree_except_on(id, old self, self)
  claim @tables.get(id) == match (old @tables).get(id) {
    some(:shared(made, record)) => some(Kept.shared(made, Record { ..record, has_seen_hint: true }))
    other => other
  }

  if edit @tables.get(id) is some(:shared(_, record)) { record.has_seen_hint = true }
}

// Only a table of one's own can be renamed.
pub fn Shelf.rename(edit self, id: Str, name: Str) {
  require name_from(name) == name
  claim agree_except_on(id, old self, self)
  claim @tables.get(id) == match (old @tables).get(id) {
    some(:own(made, win)) => some(Kept.own(Design { ..made, name }, win))
    other => other
  }

  if edit @tables.get(id) is some(:own(made, _)) { made.name = name }
}

pub fn Shelf.delete(edit self, id: Str) {
  claim not @tables.has(id) and agree_except_on(id, old self, self)

  @tables.retain((other, _) => other != id)
}
