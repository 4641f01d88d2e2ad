// Opens the page on a save that the test has planted.
import json
import test_tabs { BrowserTab, open_blank_tab }
import ../rules/board { Board }
import ../rules/progress { Progress }
import ../saves/older { OlderLevels, OlderTables }
import ../tables/design { Design }
import ../tables/sample_tables { low_road_at }

// Opens the page as if it had been left on this board.
pub fn open_board(board: Board) -> BrowserTab {
  var progress = Progress {}
  progress.remember(board)
  saved = OlderLevels { last_opened: board.level.name, records: progress.records }
  tab = open_blank_tab()
  tab.store(:local, "progress", json.encode(saved))
  tab.visit("/")
  tab
}

// Opens the page on a table of the player's own, and starts to arrange it.
pub fn open_design(tab: BrowserTab, design: Design) -> BrowserTab {
  var saved = OlderTables { last_opened: "mine" }
  saved.tables["mine"] = :own(design)
  tab.store(:local, "tables", json.encode(saved))

  // A tab that has shown the page already would keep what it had open.
  tab.store(:session, "open", none)
  tab.visit("/")
  tab.click("Arrange")
  tab
}

pub fn open_low_road() -> BrowserTab { open_design(open_blank_tab(), low_road_at(135)) }

pub type WindowSize = (Int, Int)

pub fn open_phone(size: WindowSize, level_name: Str) -> BrowserTab {
  tab = open_blank_tab()
  tab.add_touch_screen()
  tab.resize(size.0, size.1)
  tab.store(:local, "progress", `{"last_opened": "` + level_name + `"}`)
  tab.visit("/")
  tab.set_frame_rate(5)
  tab
}
