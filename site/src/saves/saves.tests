import test_tabs { css, open_blank_tab, open_tab }
import ../helpers/player {
  bend_of, delete, my_tables, open_table, raise_first_peg, rename, saved_under, table_names, title,
}
import ../tables/sample_tables { low_road_code }

with test_tabs

test "tables are listed as they were added, and a deleted one leaves nothing behind" {
  set_time_limit(2m)
  tab = open_tab("/")
  for _ in 0..4 { tab.click("Make a table") }
  rename(tab, "My table 1", "Oldest")
  delete(tab, "My table 2")
  tab.click("Make a table")
  expect table_names(open_tab("/")) == ["Oldest", "My table 3", "My table 4", "My table 1"]
  expect saved_under(tab, "tables").size == 4
}

const failed = "Your changes couldn't be saved on this device."

test "a save that fails says so, and the next one that works includes it" {
  set_time_limit(2m)
  tab = open_tab("/")
  tab.set_storage_full(true)
  raise_first_peg(tab, 50)
  tab.click("Fine")
  expect tab.count(css("#notices > *"), showing: failed) == 1
  tab.click("Make a table")
  raise_first_peg(tab, 0)
  expect tab.count(css("#notices > *"), showing: failed) == 1

  tab.set_storage_full(false)
  tab.click("Make a table")
  tab.click("Level 2: Off Center")
  tab.press_in("Peg 1", "up")
  expect not tab.is_visible("Dismiss")
  tab.reload()
  tab.click("Level 1: First Bend")
  expect bend_of(tab, 1) == 50 and table_names(tab) == ["My table 1", "My table 2"]
}

test "a table that was made when nothing could be saved is saved and reopened after its next move" {
  tab = open_tab("/")
  tab.set_storage_full(true)
  tab.click("Make a table")
  tab.set_storage_full(false)
  expect tab.is_visible("Dismiss")
  tab.press_in("Peg 1", "up")
  expect not tab.is_visible("Dismiss") and title(open_tab("/")) == "My table 1"
}

test "a save that can't be read is left out with no message, and its text is kept" {
  tab = open_blank_tab()
  (damaged, kept) =
    each<(Text, Text)>(("tables", "tables"), ("tables/{low_road_code}", "tables.unread"))
  tab.store(:local, damaged, "cut sho")
  tab.visit("/")
  expect table_names(tab).is_empty() and not tab.is_visible("Dismiss")
  tab.visit("/#{low_road_code}")
  expect table_names(tab) == ["Low Road"] and tab.stored(:local, kept) == "cut sho"
}

// People's saves have to go on opening, so this one is written out as the page wrote it.
fn written_save() -> Map<Text, Text?> {
  var texts = Map<Text, Text?>()
  texts["opened"] = `{"level_name":"The Gate","table_id":"` + low_road_code + `"}`
  texts["progress/First Bend"] =
    `{"bends":[0,152,0,0,0],"medal":"unaided","has_seen_hint":false,"win":[0,152,0,0,0]}`
  texts["tables/6a3bb0b6-8104-4b93-a81b-70cc762ab8d1"] = [
    `{"listed":[1,{"own":{"name":"My table 1","original":"First Bend","arrangement":{"bounces":1,`,
    `"pieces":[{"kind":{"fan":["amber",{"spreading":[-95,-45]}]},"x":370,"y":480,"size":7},`,
    `{"kind":{"pocket":"amber"},"x":630,"y":480,"size":28}]},"bends":[0,0,0,0,0]}},[0,152,0,0,0]]}`,
  ].join("")
  texts["tables/{low_road_code}"] = [
    `{"listed":[2,{"shared":[{"name":"Low Road","original":"First Bend","arrangement":{"bounces":1,`,
    `"pieces":[{"kind":{"fan":["amber",{"spreading":[-95,-45]}]},"x":370,"y":560,"size":7},`,
    `{"kind":{"pocket":"amber"},"x":630,"y":560,"size":28}]},"bends":[0,135,0,0,0]},`,
    `{"bends":[],"medal":"unsolved","has_seen_hint":true}]},null]}`,
  ].join("")
  texts
}

test "a save is written letter for letter as it always was" {
  set_time_limit(2m)
  tab = open_tab("/")
  raise_first_peg(tab, 152)
  for target in ["Make a table", "Reset"] { tab.click(target) }
  tab.visit("/#{low_road_code}")
  for target in ["Hint", "Level 3: The Gate"] { tab.click(target) }
  tab.visit("/#{low_road_code}")

  // A made table's key is random.
  expect saved_under(tab, "").values().sorted_by(text => text?.size else 0)
    == written_save().values().sorted_by(text => text?.size else 0)
  for name in ["opened", "progress/First Bend", "tables/{low_road_code}"] {
    expect tab.stored(:local, name) == written_save()[name]
  }
}

test "that save opens with its order, its hint, its win and its latest level" {
  set_time_limit(2m)
  tab = open_blank_tab()
  for name, text in written_save() { tab.store(:local, name, text) }
  tab.visit("/")
  expect title(tab) == "Low Road" and bend_of(tab, 1) == 0 and tab.is_disabled("My win")
  raise_first_peg(tab, 135)
  expect my_tables(tab)
    == ["My table 1", "Made from First Bend", "Low Road", "Shared, solved with a hint"]

  open_table(tab, "My table 1")
  expect bend_of(tab, 1) == 0
  tab.click("My win")
  expect bend_of(tab, 1) == 152
  delete(tab, "My table 1")
  expect title(tab) == "The Gate"
}
