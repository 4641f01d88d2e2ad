// What's kept between visits. Each level and each table has its own key, and a change to one writes
// no other, so tabs on different tables can't undo each other's work.
//
// Older saves have all the levels under "progress", and all the tables under "tables". Those count
// wherever there's no newer save. They aren't copied out, since a tab that was doing that could
// write over another's first move.
import json { Json }
import storage
import ./drawer { drawer }
import ./rules/progress { Progress, Record }
import ./tables/shelf { Entry, Shelf, place_for }

// One of My tables, or else the latest level.
pub data Opened { level_name: Text, table_id: Text? }
pub Opened is Json

pub helper saved_levels(on.outside_change) {
  live older = storage.slot("progress", Progress {}, on.outside_change: on.outside_change())
  live records = drawer<Record>("progress", on.outside_change: on.outside_change())
  pub live value = @older.value.updated_by(@records.all)

  // Only what happens to this level is kept.
  pub fn change(level_name: Str, make_change: fn(edit Progress)) {
    @records.read_again()
    var changed = copy @value
    make_change(edit changed)
    record = copy changed.records.get(level_name)
    if record != @value.records.get(level_name) { @records.set(level_name, record) }
  }
}

pub helper saved_tables(on.outside_change) {
  live older = storage.slot("tables", Shelf {}, on.outside_change: on.outside_change())
  live entries = drawer<Entry>("tables", on.outside_change: on.outside_change())
  pub live value = @older.value.updated_by(@entries.all)

  // Only what happens to this table is kept.
  pub fn change(id: Str, make_change: fn(edit Shelf)) {
    @entries.read_again()
    var changed = copy @value
    make_change(edit changed)
    place = place_for(id, @entries.all)
    entry = changed.entry(id, place)
    if entry == @value.entry(id, place) { return }
    if entry is not :deleted { return @entries.set(id, entry) }
    if not @older.value.tables.has(id) { return @entries.set(id, none) }

    // That frees its room. The mark is needed too, since a tab that's deleting another could put it
    // back.
    @older.change(it => it.delete(id))
    @entries.set(id, entry)
  }
}
