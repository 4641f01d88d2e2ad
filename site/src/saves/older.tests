import test_tabs { BrowserTab, css, open_blank_tab }
import ../helpers/player {
  add_piece, after_reset_and_my_win, bend_of, delete, every_bend, lined_up, my_tables, open_table,
  table_names, title,
}
import ../tables/design { Design }
import ../tables/sample_tables { low_road_at, low_road_code }

with test_tabs

// The tables Z and A, with Low Road between them, as they were saved when they all had one key.
fn open_older_save() -> BrowserTab {
  (z, a) = (
    json.encode(Stored.own(Design { ..low_road_at(20), name: "Z" })),
    json.encode(Stored.own(Design { ..low_road_at(0), name: "A" })),
  )
  record = `{"bends":[0,30,0,0,0],"medal":"hinted","has_seen_hint":true,"win":[0,140,0,0,0]}`
  tab = open_blank_tab()
  tab.store(
    :local,
    "progress",
    `{"last_opened":"The Gate","records":{"First Bend":` + record + "}}",
  )
  tab.store(
    :local,
    "tables",
    `{"last_opened":"z","own_wins":{"z":[0,136,0,0,0]},"tables":{"z":`
      + z
      + `,"`
      + low_road_code
      + `":{"shared":[`
      + json.encode(low_road_at(135))
      + ","
      + record
      + "]}"
      + `,"a":`
      + a
      + "}}",
  )
  tab.visit("/")
  tab
}

test "an older save opens with its order, medals and wins, which outlast newer moves" {
  set_time_limit(2m)
  tab = open_older_save()
  expect title(tab) == "Z" and bend_of(tab, 1) == 20
  tab.press_in("Peg 1", "up")
  tab.click("Make a table")
  tab.visit("/#{low_road_code}")
  tab.press_in("Peg 1", "up")
  tab.click("Level 1: First Bend, solved with a hint")
  tab.press_in("Peg 1", "up")
  tab.reload()
  expect table_names(tab) == ["Z", "Low Road", "A", "My table 1"]
  expect my_tables(tab)[3] == "Shared, solved with a hint" and tab.texts(css(".hinted")) == ["1"]
  for (next, bend, win) in [("Low Road", 31, 140), ("Z", 31, 140), ("A", 21, 136)] {
    expect bend_of(tab, 1) == bend
    tab.click("My win")
    expect bend_of(tab, 1) == win
    open_table(tab, next)
  }
}

test "a table that's deleted from an older save frees its room, and comes back only by its link" {
  set_time_limit(2m)
  tab = open_older_save()
  for name in ["Z", "Low Road"] { delete(tab, name) }
  expect title(tab) == "The Gate" and tab.stored(:local, "tables")?.contains("Low Road") == false
  tab.reload()
  expect table_names(tab) == ["A"]
  tab.visit("/#{low_road_code}")
  expect my_tables(tab) == ["A", "Made from First Bend", "Low Road", "Shared"]
}

test "an older save with no tables opens on its last level, as that was left" {
  tab = open_blank_tab()
  records = `{"Off Center":{"bends":[0,10,20,30,0,0,0]}}`
  tab.store(:local, "progress", `{"last_opened":"Off Center","records":` + records + "}")
  tab.visit("/")
  expect title(tab) == "Off Center" and every_bend(tab, 3) == [10, 20, 30]
}

test "a table of an older save can be arranged, and keeps the change and its win" {
  set_time_limit(2m)
  tab = open_older_save()
  tab.click("Arrange")
  add_piece(tab, "Post")
  tab.reload()
  for target in ["Arrange", "My win"] { tab.click(target) }
  expect tab.texts(css("option")).has("Post") and bend_of(tab, 1) == 136
}

test "in a save from before My win, a level has a win only if it's won as it stands" {
  set_time_limit(2m)
  tab = open_blank_tab()
  tab.store(
    :local,
    "progress",
    `{"last_opened":"First Bend","records":{`
      + `"First Bend":{"bends":[0,152,0,0,0],"medal":"unaided","has_seen_hint":false},`
      + `"Off Center":{"bends":[0,0,0,0,0,0,0],"medal":"unaided","has_seen_hint":false}}}`,
  )
  tab.visit("/")
  expect after_reset_and_my_win(tab) == 152
  tab.click("Level 2: Off Center, solved with no hint")
  expect tab.is_disabled("My win") and tab.texts(css(".unaided")) == ["1", "2"]
}

test "a saved shape that the level doesn't allow is ignored" {
  bends = each("[0, 9999, 0, 0, 0]", "[152]")
  tab = open_blank_tab()
  tab.store(
    :local,
    "progress",
    `{"last_opened": "Gone", "records": {"First Bend": {"medal": "hinted", "bends": `
      + bends
      + "}}}",
  )
  tab.visit("/")
  expect lined_up(tab) == "1 of 7" and tab.texts(css(".hinted")) == ["1"]
}
