// Opens the page on a planted save, in today's format.
import json
import test_tabs { BrowserTab, open_blank_tab }
import ../rules/board { Board }
import ../rules/progress { Record, updated }
import ../saves/choice { Opened }
import ../saves/entry { Entry }
import ../tables/design { Design }
import ../tables/sample_tables { low_road_at }

fn start_on(tab: BrowserTab, opened: Opened) {
  tab.store(:local, "opened", json.encode(opened))

  // A tab that has shown the page already would keep what it had open.
  tab.store(:session, "open", none)
  tab.visit("/")
}

// Opens the page as if it had been left on this board.
pub fn open_board(board: Board) -> BrowserTab {
  tab = open_blank_tab()
  tab.store(:local, "progress/{board.level.name}", json.encode(updated(Record {}, board)))
  start_on(tab, Opened { level_name: board.level.name, table_id: none })
  tab
}

// Opens the page on a table of the player's own, and starts to arrange it.
pub fn open_design(tab: BrowserTab, design: Design) -> BrowserTab {
  tab.store(:local, "tables/mine", json.encode(Entry.of(:own(design, none), 1)))
  start_on(tab, Opened { level_name: design.original, table_id: "mine" })
  tab.click("Arrange")
  tab
}

pub fn open_low_road() -> BrowserTab { open_design(open_blank_tab(), low_road_at(135)) }

pub type WindowSize = (Int, Int)

pub fn open_phone(size: WindowSize, level_name: Str) -> BrowserTab {
  tab = open_blank_tab()
  tab.add_touch_screen()
  tab.resize(size.0, size.1)
  start_on(tab, Opened { level_name, table_id: none })
  tab.set_frame_rate(5)
  tab
}
