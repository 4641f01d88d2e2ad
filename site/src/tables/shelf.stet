// My tables, as they're kept between visits. They go by id and never by name, and are saved apart
// from the levels' progress.
import json { Json }
import ../rules/arrangement { Arrangement }
import ../rules/board { Board }
import ../rules/game { Game }
import ../rules/progress { Medal, Record, updated }
import ./design { Design, name_from }

// A shared table's design has its maker's cushion, and its record has this player's.
pub type Kept = own(Design) | shared(Design, Record)
pub Kept is Json

pub fn Kept.design(self) -> Design {
  match self {
    :own(made) | :shared(made, _) => made
  }
}

pub fn Kept.medal(self) -> Medal {
  if self is :shared(_, record) { record.medal } else { :unsolved }
}

// The table as it was left. It's none if its save is damaged. A shared table that has been kept
// opens even if its link no longer would.
pub fn Kept.resume(self) -> Game? {
  // A shared table can't be arranged, and is unbent until the player has bent it.
  claim if self is :shared(made, record) and made.level() is some(level) {
    result is some(play)
      and play.arrangement is none
      and identical(play.board.level, level)
      and play.board.bends == if level.allows(record.bends) { record.bends } else { level.unbent() }
  }

  match self {
    :own(made) => made.game()
    :shared(made, record) => {
      level = try made.level()
      Game(Board.shaped(level, record.bends) else Board(level))
    }
  }
}

pub data Shelf {
  tables: Map<Text, Kept> = Map(),
  // The wins on tables of one's own. They're kept out of the designs, since those go in links.
  own_wins: Map<Text, List<Int>> = Map(),
}

spec fn agree_except_on(id: Str, before: Shelf, after: Shelf) -> Bool {
  every other: Text {
    other == id
      or (before.tables.get(other) == after.tables.get(other)
        and before.own_wins.get(other) == after.own_wins.get(other))
  }
}

// All that's saved of one table. My tables lists them by their places, after any in an older save.
pub type Entry = deleted | listed(place: Int, kept: Kept, own_win: List<Int>?)
pub Entry is Json { is_saved = true }

fn Entry.place(self) -> Int {
  if self is :listed(place, _, _) { place } else { 0 }
}

// A table keeps its place, and a new one goes last.
pub fn place_for(id: Str, entries: Map<Text, Entry>) -> Int {
  if entries.get(id) is some(:listed(place, _, _)) { return place }
  (entries.map((_, entry) => entry.place()).max() else 0) + 1
}

pub fn Shelf.entry(self, id: Str, place: Int) -> Entry {
  kept = @tables.get(id) else return :deleted
  :listed(place, kept, @own_wins.get(id))
}

// Each of these entries takes the place of its table.
pub fn Shelf.updated_by(take self, newer: Map<Text, Entry>) -> Shelf {
  claim every id, entry in newer { result.entry(id, entry.place()) == entry }
  claim every id: Text { newer.has(id) or result.entry(id, 0) == old @entry(id, 0) }

  // Tabs that add tables at the same moment may give them one place.
  for id in newer.keys().sorted_by(id => (newer[id].place(), id[..])) { @put(id, newer[id]) }
  self
}

fn Shelf.put(edit self, id: Str, entry: Entry) {
  claim @entry(id, entry.place()) == entry and agree_except_on(id, old self, self)

  :listed(_, kept, own_win) = entry else return @delete(id)
  @tables[id] = kept
  if own_win is some(win) { @own_wins[id] = win } else { _ = @own_wins.swap_remove(id) }
}

pub fn Shelf.resume(self, id: Str) -> Game? { (try @tables.get(id)).resume() }

// The last cushion with which the table stood won. A new table, like one that was saved before My
// win, has only the cushion that it stands with, if that wins.
pub fn Shelf.last_win(self, id: Str) -> List<Int>? {
  claim if @tables.get(id) is some(:own(made)) {
    result
      == if @own_wins.has(id) {
        @own_wins.get(id)
      } else if made.game() is some(play) and play.board.is_solved() {
        some(made.bends)
      } else {
        none
      }
  }

  // A shared table's is the player's own, and never comes from its maker's cushion.
  claim if @tables.get(id) is some(:shared(made, record)) and made.level() is some(level) {
    result == record.last_win(level)
  }

  match try @tables.get(id) {
    :own(made) => {
      if @own_wins.get(id) is some(win) { return win }
      if (try made.game()).is_won() { made.bends } else { none }
    }
    :shared(made, record) => record.last_win(try made.level())
  }
}

pub fn Shelf.unused_name(self) -> Text {
  var number = 1
  while @tables.any((_, kept) => kept.design().name == "My table {number}") { number += 1 }
  "My table {number}"
}

// A table that's already there is left as it is.
pub fn Shelf.add(edit self, id: Str, kept: Kept) {
  claim @tables.get(id) == ((old @tables).get(id) else kept)
  claim agree_except_on(id, old self, self) and identical(@own_wins, old @own_wins)

  if not @tables.has(id) { @tables[id] = kept }
}

pub fn Shelf.remember(edit self, id: Str, board: Board, pieces: Arrangement?) {
  claim agree_except_on(id, old self, self)

  // A deleted table doesn't come back, a shared one earns its medal as a level does and is never
  // rearranged, and one's own takes these pieces and this cushion.
  claim match (old @tables).get(id) {
    none => not @tables.has(id)
    some(:shared(made, record)) => @tables.get(id) == Kept.shared(made, updated(record, board))
    some(:own(made)) => @tables.get(id) is some(:own(now))
      and now.name == made.name
      and now.original == made.original
      and pieces == now.arrangement
      and board.bends == now.bends
  }

  // One's own remembers a win, and nothing else replaces that.
  claim if (old @tables).get(id) is some(:own(_)) {
    @own_wins.get(id) == if board.is_solved() { some(board.bends) } else { old @last_win(id) }
  }

  if @tables.get(id) is some(:own(_)) {
    latest = if board.is_solved() { some(copy board.bends) } else { @last_win(id) }
    if latest is some(win) { @own_wins[id] = win }
  }

  edit kept = @tables.get(id) else return
  match edit kept {
    :own(made) => {
      made.arrangement = pieces else panic("a table of one's own has an arrangement")
      made.bends = board.bends
    }
    :shared(_, record) => record.update(board)
  }
}

pub fn Shelf.remember_hint(edit self, id: Str) {
  claim agree_except_on(id, old self, self) and identical(@own_wins, old @own_wins)
  claim if (old @tables).get(id) is some(:shared(made, record)) {
    @tables.get(id) == Kept.shared(made, Record { ..record, has_seen_hint: true })
  }

  if edit @tables.get(id) is some(:shared(_, record)) { record.has_seen_hint = true }
}

// Only a table of one's own can be renamed.
pub fn Shelf.rename(edit self, id: Str, name: Str) {
  require name_from(name) == name
  claim agree_except_on(id, old self, self) and identical(@own_wins, old @own_wins)
  claim @tables.get(id) == match (old @tables).get(id) {
    some(:own(made)) => some(Kept.own(Design { ..made, name }))
    other => other
  }

  if edit @tables.get(id) is some(:own(made)) { made.name = name }
}

pub fn Shelf.delete(edit self, id: Str) {
  claim not @tables.has(id) and agree_except_on(id, old self, self)
  claim not @own_wins.has(id)

  @tables.retain((other, _) => other != id)
  @own_wins.retain((other, _) => other != id)
}
