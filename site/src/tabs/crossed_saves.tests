// A tab hears of another's save a moment late, and may save something of its own in that moment.
// Here the two tabs are in different browsers, so the test chooses when the save arrives.
import json
import test_tabs { BrowserTab, open_blank_tab, open_tab }
import ../helpers/player {
  bend_of, delete, enter, lined_up, my_tables, open_table, raise_first_peg, rename, saved_under,
}
import ../rules/progress { Record }
import ../saves/older { OlderTables }
import ../tables/design { Design }
import ../tables/link { code_for }
import ../tables/sample_tables { low_road_at }

with test_tabs

// Everything that a player can do which is saved.
type Deed = hint_level | bend_level | hint_shared | win_shared | rename | delete | link | make | own

fn named(name: Str) -> Design { Design { ..low_road_at(135), name } }

// Ann and Bo each have a level and some tables that the other leaves alone.
table Player | level: Str {
  ann        | "Level 2: Off Center"
  bo         | "Level 3: The Gate"
}

// The tables start in an older save, since deleting from that rewrites a key that they all share.
fn open_older_tables(player: Player) -> BrowserTab {
  var saved = OlderTables {}
  for owner in Player.all {
    for name in ["Own", "Old", "Spare"].map(it => "{it} {owner.name}") {
      saved.tables[name] = :own(named(name))
    }

    shared = named("Shared {owner.name}")
    saved.tables[code_for(shared)] = :shared(shared, Record {})
  }

  tab = open_blank_tab(browser: player.name)
  tab.store(:local, "tables", json.encode(saved))
  tab.visit("/")
  tab.set_frame_rate(5)
  tab
}

fn carry_out(tab: BrowserTab, player: Player, deed: Deed) {
  if deed is :hint_level | :bend_level { tab.click(player.level) }
  if deed is :hint_shared | :win_shared { open_table(tab, "Shared {player.name}") }
  match deed {
    :hint_level | :hint_shared => tab.click("Hint")
    :bend_level => tab.press_in("Peg 1", "up")
    :win_shared => raise_first_peg(tab, 140)
    :rename => rename(tab, "Old {player.name}", "New {player.name}")
    :delete => delete(tab, "Spare {player.name}")
    :link => tab.visit("/#{code_for(named("Link {player.name}"))}")
    :make => {
      tab.click("Make a table")
      rename(tab, "My table 1", "Made {player.name}")
    }
    :own => {
      open_table(tab, "Own {player.name}")
      tab.press_in("Peg 1", "up")
      tab.click("Arrange")
      tab.type("Piece", "Amber pocket")
      enter(tab, [("X", 700)])
    }
  }
}

// What My tables says of this player's tables, and then their pegs on those that they bend.
fn survey(tab: BrowserTab, player: Player) -> List<Text> {
  var seen =
    my_tables(tab).chunks(2).filter(row => row[0].ends_with(player.name)).map(row => row.join(": "))
  tab.click(player.level)
  seen.push("{bend_of(tab, 1) else panic("there's a peg")}")
  for name in ["Shared", "Own"] {
    open_table(tab, "{name} {player.name}")
    seen.push("{bend_of(tab, 1) else panic("there's a peg")}: {lined_up(tab)}")
  }

  seen
}

test "whatever one tab saves, and however late it arrives, another keeps all of its own work" {
  set_time_limit(5m)
  (ann, bo) = (open_older_tables(:ann), open_older_tables(:bo))
  before = saved_under(bo, "")
  carry_out(bo, :bo, each(Deed.all))
  for deed in Deed.all { carry_out(ann, :ann, deed) }
  screen = ann.screen()

  for name in before.keys() + bo.stored_keys(:local) {
    text = bo.stored(:local, name)
    if text != (before.get(name) else none) { ann.store(:local, name, text) }
  }

  // Her pegs, her selected piece and her buttons are as they were, and so is her history.
  expect ann.screen() == screen
  for (target, bend) in [("Undo", 136), ("Undo", 135), ("Redo", 136), ("Redo", 136)] {
    ann.click(target)
    expect bend_of(ann, 1) == bend
  }

  later = open_tab("/", browser: "ann")
  later.set_frame_rate(5)
  expect survey(later, :bo) == survey(bo, :bo)
  expect survey(later, :ann) == [
    "Own ann: Made from First Bend",
    "New ann: Made from First Bend",
    "Shared ann: Shared, solved with a hint",
    "Link ann: Shared",
    "Made ann: Made from First Bend",
    "1",
    "140: 7 of 7",
    "136: 0 of 7",
  ]
}
