import json
import ../rules/samples { peg_at }
import ../saves/entry { Entry, with_entries }
import ./sample_tables { low_road_at }

fn resumed(shelf: Shelf, id: Str) -> Game {
  shelf.resume(id) else panic("the table is there, and is sound")
}

fn saved_and_read(shelf: Shelf) -> Shelf {
  var entries = Map<Text, Entry>()
  for id, kept in shelf.tables {
    entries[id] = json.decode<Entry>(json.encode(Entry.of(kept, 1)))
  }

  with_entries(Shelf {}, entries)
}

test "a table of one's own comes back as it was left, and earns no medal" {
  var shelf = Shelf {}
  shelf.add("a", :own(low_road_at(0), none))
  var play = resumed(shelf, "a")
  play.rearrange(:add(:pillar))
  play.rearrange(:set(2, :x, 60))
  play.nudge(1, 135)
  shelf.remember("a", play.board, play.arrangement)
  expect play.is_won() and shelf.tables.get("a")?.medal() == :unsolved
  expect resumed(saved_and_read(shelf), "a").settled() == play.settled()
}

test "a shared table starts unbent, keeps its own medal, and isn't reset by being added again" {
  var shelf = Shelf {}
  shared = Kept.shared(low_road_at(135), Record {})
  for id in ["a", "b", "c"] { shelf.add(id, shared) }
  shelf.remember_hint("b")
  for id in ["a", "b"] {
    var play = resumed(shelf, id)
    play.nudge(1, 140)
    shelf.remember(id, play.board, play.arrangement)
    shelf.add(id, shared)
    shelf.rename(id, "Mine now")
  }

  expect shelf.tables.values().map(kept => kept.medal()) == [:unaided, :hinted, :unsolved]
  expect shelf.tables.all((_, kept) => kept.design() == low_road_at(135))
  expect resumed(shelf, "a").board.bends == peg_at(140) and resumed(shelf, "a").arrangement is none
  expect resumed(shelf, "c").board.bends == peg_at(0)
}

test "deleting a table keeps the others in order, and frees its name" {
  var shelf = Shelf {}
  for id in ["a", "b", "c"] {
    shelf.add(id, :own(Design { ..low_road_at(0), name: shelf.unused_name() }, none))
  }

  shelf.delete("a")
  expect shelf.tables.values().map(kept => kept.design().name) == ["My table 2", "My table 3"]
  expect shelf.unused_name() == "My table 1"
}

fn play_on(edit shelf: Shelf, id: Str, move: fn(edit Game)) {
  var play = resumed(shelf, id)
  move(edit play)
  shelf.remember(id, play.board, play.arrangement)
}

test "a new table has a win only if it's won as it stands, and a shared one never has its maker's" {
  var shelf = Shelf {}
  (kept, win) = each<(Kept, List<Int>?)>(
    (Kept.own(low_road_at(135), none), some(peg_at(135))),
    (Kept.own(low_road_at(100), none), none),
    (Kept.shared(low_road_at(135), Record {}), none),
  )
  shelf.add("a", kept)
  expect shelf.last_win("a") == win
  play_on(edit shelf, "a", it => it.nudge(1, -50))
  expect shelf.last_win("a") == win
}

test "moving a piece out of a win keeps that win, and moving it into one replaces it" {
  var shelf = Shelf {}
  shelf.add("a", :own(low_road_at(135), none))
  play_on(edit shelf, "a", it => it.rearrange(:set(1, :x, 700)))
  play_on(edit shelf, "a", it => it.nudge(1, 5))
  expect shelf.last_win("a") == peg_at(135)
  play_on(edit shelf, "a", it => it.rearrange(:set(1, :x, 630)))
  play_on(edit shelf, "a", it => it.reset())
  expect shelf.last_win("a") == peg_at(140)
}

test "each table's win is its own, is saved, and goes when the table does" {
  var shelf = Shelf {}
  kept = each(Kept.own(low_road_at(0), none), Kept.shared(low_road_at(135), Record {}))
  for (id, peg) in [("a", 136), ("b", 140)] {
    shelf.add(id, kept)
    play_on(edit shelf, id, it => it.nudge(1, peg))
    play_on(edit shelf, id, it => it.reset())
  }

  shelf.rename("b", "Renamed")
  shelf = saved_and_read(shelf)
  expect shelf.last_win("a") == peg_at(136) and shelf.last_win("b") == peg_at(140)
  shelf.delete("a")
  shelf.add("a", kept)
  expect shelf.last_win("a") is none and shelf.last_win("b") == peg_at(140)
}
