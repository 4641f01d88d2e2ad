// Which level or table is open, as the page knows it and as it's saved.
import json { Json }
import ../levels/catalog { levels }

// A level by its position in the catalog, or one of My tables by its id.
pub type Choice = level(Int) | table(Text)

// One of My tables, or else the latest level, which is remembered while a table is open.
pub data Opened { level_name: Text, table_id: Text? }
pub Opened is Json

pub fn Opened.choice(self) -> Choice {
  if @table_id is some(id) { return :table(id) }
  :level(
    levels.find_where(level => level.name == @level_name) else panic("the level is in the catalog")
  )
}
