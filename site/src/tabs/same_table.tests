// Tabs that have the same level or table open.
import json
import random
import test_tabs { css, open_blank_tab, open_tab }
import ../helpers/openers { open_low_road }
import ../helpers/player {
  add_piece, after_reset_and_my_win, bend_of, delete, enter, every_bend, grab, move_to, my_tables,
  place_shown, raise_first_peg, rename, take_peg_to, title,
}
import ../tables/sample_tables { low_road_at, low_road_code }

with test_tabs

test "a tab that was left open doesn't save its old cushion over another tab's win" {
  (first, second) = (open_tab("/"), open_tab("/"))
  raise_first_peg(second, 152)
  first.press_in("Peg 1", "up")
  second.reload()
  expect bend_of(second, 1) == 153
}

test "tabs that take random turns share one cushion, and neither undoes the other's work" {
  set_time_limit(5m)
  var rng = random.new(each(0..3))
  tabs = [open_tab("/"), open_tab("/")]
  for tab in tabs { tab.click("Level 2: Off Center") }

  // Only the tab that made the latest change has anything to undo.
  var shape: List<Int> = [0, 0, 0], earlier = List<List<Int>>(), author = 0
  for _ in 0..20 {
    (mover, key) = (rng.below(2), ["up", "up", "ctrl+z", "r"][rng.below(4)])
    if key == "ctrl+z" {
      tabs[mover].press(key)
      if mover == author and earlier.pop() is some(before) { shape = before }
    } else if key == "up" or shape != [0, 0, 0] {
      if mover != author { earlier.clear() }
      author = mover
      earlier.push(shape)

      // No peg is nudged twice running, so each key is one step.
      peg = shape.sum() % 3
      tabs[mover].press_in("Peg {peg + 1}", key)
      if key == "up" { shape[peg] += 1 } else { shape.fill(0) }
    }

    for tab in tabs { expect every_bend(tab, 3) == shape }
  }

  expect every_bend(open_tab("/"), 3) == shape
}

test "a hint costs the star even if it's in another tab" {
  tab = open_tab("/")
  open_tab("/").click("Hint")
  raise_first_peg(tab, 152)
  expect tab.texts(css(".hinted")) == ["1"]
}

test "tabs on the same level share its win" {
  set_time_limit(2m)
  (first, second) = (open_tab("/"), open_tab("/"))
  take_peg_to(first, 152)
  take_peg_to(second, 158)
  expect after_reset_and_my_win(first) == 158 and bend_of(second, 1) == 158
}

test "tables that were saved before My win open, and tabs on one share its win" {
  set_time_limit(2m)
  design = json.encode(low_road_at(135))
  record = `{"bends":[0,135,0,0,0],"medal":"unaided","has_seen_hint":false}`
  kept = each(`{"own":` + design + "}", `{"shared":[` + design + "," + record + "]}")
  first = open_blank_tab()
  first.store(:local, "tables", `{"last_opened":"old","tables":{"old":` + kept + "}}")
  first.visit("/")
  second = open_tab("/")
  first.click("Reset")
  second.click("My win")
  expect bend_of(first, 1) == 135

  take_peg_to(second, 140)
  expect after_reset_and_my_win(first) == 140 and bend_of(second, 1) == 140
}

test "a tab follows another's moves on its table, its new name and its deletion" {
  set_time_limit(2m)
  first = open_tab("/")
  first.click("Make a table")
  second = open_tab("/")
  raise_first_peg(first, 50)
  second.press_in("Peg 1", "up")
  expect bend_of(first, 1) == 51 and first.is_disabled("Undo")

  // Neither a new name nor work on the level of that name costs the other tab its history.
  rename(first, "My table 1", "First Bend")
  first.click("Level 1: First Bend")
  raise_first_peg(first, 20)
  expect title(second) == "First Bend" and bend_of(second, 1) == 51 and second.is_enabled("Undo")

  delete(first, "First Bend")
  expect bend_of(second, 1) == 20 and my_tables(second).is_empty()
}

test "two tabs arrange one table, and neither undoes the other's work" {
  set_time_limit(2m)
  first = open_low_road()
  second = open_tab("/")
  second.click("Arrange")
  add_piece(first, "Post")
  add_piece(second, "Post")
  first.click("Reset")
  for tab in [first, second] {
    expect tab.texts(css("option")).has("Post 2") and bend_of(tab, 1) == 0
  }

  first.click("Undo")
  expect bend_of(second, 1) == 135 and first.is_disabled("Undo") and second.is_disabled("Undo")
}

test "another tab's move drops a piece that's held here, and the tab goes on arranging" {
  set_time_limit(2m)
  first = open_tab("/")
  first.click("Make a table")
  first.type("Piece", "Amber pocket")
  enter(first, [("X", 700)])
  second = open_tab("/")
  grab(first, 700, 480)
  move_to(first, 750, 500)
  expect place_shown(first) == "750, 500"
  second.press_in("Peg 1", "up")
  move_to(first, 760, 510)
  first.pointer_up()

  expect first.is_visible("Play") and bend_of(first, 1) == 1
  expect first.value("Piece") == "" and first.is_disabled("Undo")
  first.type("Piece", "Amber pocket")
  expect place_shown(first) == "700, 480"
}

test "opening a table or its link again doesn't save it, so that can't undo a move on it" {
  tab = open_tab("/#{low_road_code}")
  name = "tables/{low_road_code}"
  spaced = " {tab.stored(:local, name) else panic("it's saved")}"
  tab.store(:local, name, spaced)
  expect title(open_tab(each("/", "/#{low_road_code}"))) == "Low Road"
  expect tab.stored(:local, name) == spaced
}

test "after a failed save, a tab neither follows another's save nor writes over it" {
  set_time_limit(2m)
  first = open_tab("/")
  first.click("Make a table")
  first.set_storage_full(true)
  first.press_in("Peg 1", "up")
  first.set_storage_full(false)
  second = open_tab("/")
  raise_first_peg(second, 50)
  first.press_in("Peg 1", "up")
  expect bend_of(first, 1) == 2 and first.is_visible("Dismiss") and bend_of(second, 1) == 50
  first.reload()
  expect bend_of(first, 1) == 50
}

test "a bad save from elsewhere, or an old one, doesn't take the cushion from the screen" {
  tab = open_tab("/")
  (place, text, is_full) = each(
    ("progress", "?", false),
    ("progress", `{}`, false),
    ("progress", `{"records": {"First Bend": {"bends": [0, 9999, 0, 0, 0]}}}`, false),
    ("progress", `{"records": {"First Bend": {"bends": [0, 0, 0, 0, 0]}}}`, true),
    ("progress/First Bend", "?", false),
    ("progress/First Bend", `{}`, false),
    ("progress/First Bend", `{"bends": [0, 9999, 0, 0, 0]}`, false),
    ("progress/First Bend", `{"bends": [0, 0, 0, 0, 0]}`, true),
  )
  tab.set_storage_full(is_full)
  raise_first_peg(tab, 50)
  tab.set_storage_full(false)
  tab.store(:local, place, text)
  expect bend_of(tab, 1) == 50
}
