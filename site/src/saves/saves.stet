// What's kept between visits. Each level and each table has its own key, and a change to one writes
// no other, so tabs on different tables can't undo each other's work.
import json { Json }
import ../rules/progress { Progress, Record }
import ../tables/shelf { Shelf }
import ./drawer { drawer }
import ./entry { Entry, place_for, with_entries }
import ./older { older_saves }

// One of My tables, or else the latest level.
pub data Opened { level_name: Text, table_id: Text? }
pub Opened is Json

pub helper all_saves(on.levels_change, on.tables_change) {
  live older =
    older_saves(on.levels_change: on.levels_change(), on.tables_change: on.tables_change())

  live records = drawer<Record>("progress", on.outside_change: on.levels_change())
  live entries = drawer<Entry>("tables", on.outside_change: on.tables_change())

  pub live progress = @older.progress.updated_by(@records.all)
  pub live shelf = with_entries(@older.shelf, @entries.all)
  pub live opened_in_older_save = @older.last_opened

  // Only what happens to this level is kept.
  pub fn change_level(level_name: Str, make_change: fn(edit Progress)) {
    @records.read_again()
    var changed = copy @progress
    make_change(edit changed)
    record = copy changed.records.get(level_name)
    if record != @progress.records.get(level_name) { @records.set(level_name, record) }
  }

  // Only what happens to this table is kept.
  pub fn change_table(id: Str, make_change: fn(edit Shelf)) {
    @entries.read_again()
    var changed = copy @shelf
    make_change(edit changed)
    kept = copy changed.tables.get(id) else return
    if kept != @shelf.tables.get(id) {
      @entries.set(id, Entry.of(kept, place_for(id, @entries.all)))
    }
  }

  pub fn delete_table(id: Str) {
    @entries.read_again()
    if not @shelf.tables.has(id) { return }
    if not @older.shelf.tables.has(id) { return @entries.set(id, none) }

    // It's marked too, since a tab that's deleting another from the older save could put it back.
    @older.delete_table(id)
    @entries.set(id, :deleted)
  }
}
