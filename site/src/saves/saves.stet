// What the player has done on each level and table, and how it's kept between visits.
//
// A *drawer* keeps values in the browser, each under its own key, and there are two. One has a
// `Record` for each level that's been played, and together those are the *progress*. The other has
// an `Entry` for each of My tables. An entry is the stored form of a `Kept`, which is all that's
// known of one table, and together those are the *shelf*.
//
// A change is made to a copy of the progress or the shelf, and only its own level's or table's key
// is written. So tabs on different tables can't undo each other's work. Where there's no such key,
// an older save counts, and those are all in older.stet.
import ../levels/catalog { levels }
import ../rules/arrangement { Arrangement }
import ../rules/board { Board }
import ../rules/game { Game }
import ../rules/progress { Progress, Record }
import ../tables/shelf { Kept, Shelf }
import ./choice { Choice }
import ./drawer { drawer }
import ./entry { Entry, place_for, with_entries }
import ./older { older_saves }

// How often another tab has changed the levels' saves, and the tables', for a task to restart on.
pub var levels_heard = 0
pub var tables_heard = 0

live older = older_saves(on.levels_change: @levels_heard += 1, on.tables_change: @tables_heard += 1)
live records = drawer<Record>("progress", on.outside_change: @levels_heard += 1)
live entries = drawer<Entry>("tables", on.outside_change: @tables_heard += 1)

pub live progress = @older.progress.updated_by(@records.all)
pub live shelf = with_entries(@older.shelf, @entries.all)
pub live opened_in_older_save = @older.last_opened

// The game as it was left. It's none if that's a table which is deleted or damaged.
pub fn resume(choice: Choice) -> Game? {
  match choice {
    :level(index) => Game(@progress.resume(levels[index]))
    :table(id) => @shelf.resume(id)
  }
}

pub fn last_win(choice: Choice) -> List<Int>? {
  match choice {
    :level(index) => @progress.last_win(levels[index])
    :table(id) => @shelf.last_win(id)
  }
}

pub fn remember(choice: Choice, board: Board, pieces: Arrangement?) {
  match choice {
    :level(index) => change_level(levels[index].name, it => it.remember(board))
    :table(id) => change_table(id, it => it.remember(id, board, pieces))
  }
}

pub fn remember_hint(choice: Choice) {
  match choice {
    :level(index) => change_level(levels[index].name, it => it.remember_hint(levels[index].name))
    :table(id) => change_table(id, it => it.remember_hint(id))
  }
}

pub fn add_table(id: Str, kept: Kept) { change_table(id, it => it.add(id, kept)) }
pub fn rename_table(id: Str, name: Str) { change_table(id, it => it.rename(id, name)) }

pub fn delete_table(id: Str) {
  @entries.read_again()
  if not @shelf.tables.has(id) { return }
  if not @older.shelf.tables.has(id) { return @entries.set(id, none) }

  // It's marked too, since a tab that's deleting another from the older save could put it back.
  @older.delete_table(id)
  @entries.set(id, :deleted)
}

fn change_level(name: Str, make_change: fn(edit Progress)) {
  @records.read_again()
  record = changed_part(@progress, make_change, it => copy it.records.get(name)) else return
  @records.set(name, record)
}

fn change_table(id: Str, make_change: fn(edit Shelf)) {
  @entries.read_again()
  kept = changed_part(@shelf, make_change, it => copy it.tables.get(id)) else return
  @entries.set(id, Entry.of(kept, place_for(id, @entries.all)))
}

// What a change makes of one part. It's none if the part is as it was, since writing that again
// could undo a move that another tab has just made.
fn changed_part<Whole: Copy, Part: Equal + Owned>(
  whole: Whole,
  make_change: fn(edit Whole),
  part_of: fn(Whole) -> Part?,
) -> Part? {
  var changed = copy whole
  make_change(edit changed)
  part = part_of(changed)
  if part == part_of(whole) { none } else { part }
}
