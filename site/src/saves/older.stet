// The older saves, which had all the levels under "progress", and all the tables under "tables".
// They count wherever there's no newer save. They aren't copied out, since a tab that was doing
// that could write over another's first move.
import json { Json }
import storage
import ../rules/progress { Progress, Record }
import ../tables/shelf { Shelf }
import ./choice { Opened }
import ./entry { Stored }

pub data OlderLevels { last_opened: Text = "", records: Map<Text, Record> = Map() }
pub OlderLevels is Json

pub data OlderTables {
  last_opened: Text? = none,
  tables: Map<Text, Stored> = Map(),
  own_wins: Map<Text, List<Int>> = Map(),
}

pub OlderTables is Json

fn OlderTables.shelf(self) -> Shelf {
  claim every id: Text {
    result.tables.get(id) == @tables.get(id).map(stored => stored.kept(@own_wins.get(id)))
  }

  var shelf = Shelf {}
  for id, stored in @tables { shelf.tables[id] = stored.kept(@own_wins.get(id)) }
  shelf
}

fn OlderTables.delete(edit self, id: Str) {
  claim not @tables.has(id) and not @own_wins.has(id) and @last_opened == old @last_opened
  claim every other: Text {
    other == id
      or (@tables.get(other) == (old @tables).get(other)
        and @own_wins.get(other) == (old @own_wins).get(other))
  }

  @tables.retain((other, _) => other != id)
  @own_wins.retain((other, _) => other != id)
}

// Reads them as today's progress and shelf.
pub helper older_saves(on.levels_change, on.tables_change) {
  live levels = storage.slot("progress", OlderLevels {}, on.outside_change: on.levels_change())
  live tables = storage.slot("tables", OlderTables {}, on.outside_change: on.tables_change())

  pub live progress = Progress { records: @levels.value.records }
  pub live shelf = @tables.value.shelf()

  pub live last_opened = Opened {
    level_name: @levels.value.last_opened,
    table_id: @tables.value.last_opened,
  }

  // It's the only change that's ever made to them, and it frees the table's room.
  pub fn delete_table(id: Str) { @tables.change(it => it.delete(id)) }
}
