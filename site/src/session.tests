import random
import test_tabs { BrowserTab, css, open_tab }
import ./helpers/pixels { look_at }
import ./helpers/player { bend_of, enter, every_bend, grab, lined_up, move_to, open_table, place_shown, raise_first_peg, solve, title }
import ./levels/catalog { levels }

with test_tabs

test "the open level, each cushion and each medal outlast a reload" {
  tab = open_tab("/")
  raise_first_peg(tab, 152)
  tab.click("Next level")
  tab.reload()
  expect tab.texts(css("h2")) == ["Off Center"]
  tab.click("Level 1: First Bend, solved with no hint")
  expect lined_up(tab) == "7 of 7"

  // Neither a reset nor a later hint takes the medal away.
  tab.click("Reset")
  tab.click("Hint")
  tab.reload()
  expect lined_up(tab) == "1 of 7" and tab.texts(css(".unaided")) == ["1"]
}

test "a drag that passes through the answer, or is never finished, wins nothing" {
  tab = open_tab("/")
  grab(tab, 500, 263)
  move_to(tab, 500, 111)
  expect lined_up(tab) == "7 of 7" and lined_up(open_tab("/")) == "1 of 7"
  move_to(tab, 500, 50)
  tab.pointer_up()
  expect tab.count(css(".unsolved")) == 14
}

test "the hint chalks a ring for the peg, and a reload doesn't win back the star" {
  tab = open_tab("/")
  tab.click("Hint")
  expect look_at(tab, 516, 111) == :white and look_at(tab, 484, 111) == :white
  tab.click("Hint")
  expect look_at(tab, 516, 111) == :floor
  tab.reload()
  raise_first_peg(tab, 152)
  expect tab.is_visible("Level 1: First Bend, solved with a hint")
}

test "a hint costs the star even if it's in another tab, or can't be saved" {
  tab = open_tab("/")
  if each(true, false) {
    open_tab("/").click("Hint")
  } else {
    tab.set_storage_full(true)
    tab.click("Hint")
    tab.set_storage_full(false)
  }

  raise_first_peg(tab, 152)
  expect tab.texts(css(".hinted")) == ["1"]
}

test "a hint doesn't follow the player to another level" {
  tab = open_tab("/")
  tab.click("Hint")
  tab.click("Level 2: Off Center")
  expect tab.attribute("Hint", "aria-pressed") == "false"
}

test "two tabs keep each other's medals, even in the middle of a drag" {
  (first, second) = (open_tab("/"), open_tab("/"))
  grab(first, 500, 263)
  second.click("Level 2: Off Center")
  solve(second, levels[1])
  move_to(first, 500, 111)
  first.pointer_up()
  second.reload()
  expect first.texts(css(".unaided")) == ["1", "2"] and second.texts(css(".unaided")) == ["1", "2"]
}

test "a tab that was left open doesn't save its old cushion over another tab's win" {
  (first, second) = (open_tab("/"), open_tab("/"))
  raise_first_peg(second, 152)
  first.press_in("Peg 1", "up")
  second.reload()
  expect bend_of(second, 1) == 153
}

test "tabs that take random turns share one cushion, and neither undoes the other's work" {
  set_time_limit(5m)
  var rng = random.new(each(0..3))
  tabs = [open_tab("/"), open_tab("/")]
  for tab in tabs { tab.click("Level 2: Off Center") }

  // Only the tab that made the latest change has anything to undo.
  var shape: List<Int> = [0, 0, 0], earlier = List<List<Int>>(), author = 0
  for _ in 0..20 {
    (mover, key) = (rng.below(2), ["up", "up", "ctrl+z", "r"][rng.below(4)])
    if key == "ctrl+z" {
      tabs[mover].press(key)
      if mover == author and earlier.pop() is some(before) { shape = before }
    } else if key == "up" or shape != [0, 0, 0] {
      if mover != author { earlier.clear() }
      author = mover
      earlier.push(shape)

      // No peg is nudged twice running, so each key is one step.
      peg = shape.sum() % 3
      tabs[mover].press_in("Peg {peg + 1}", key)
      if key == "up" { shape[peg] += 1 } else { shape.fill(0) }
    }

    for tab in tabs { expect every_bend(tab, 3) == shape }
  }

  expect every_bend(open_tab("/"), 3) == shape
}

test "another tab's hint, or its work on another level, leaves this tab's undo alone" {
  (first, second) = (open_tab("/"), open_tab("/"))
  raise_first_peg(first, 50)
  second.click("Hint")
  second.click("Level 2: Off Center")
  second.press_in("Peg 1", "up")
  expect first.texts(css("h2")) == ["First Bend"] and bend_of(first, 1) == 50
  first.click("Undo")
  expect bend_of(first, 1) == 0
}

test "a bad save from elsewhere, or an old one, doesn't take the cushion from the screen" {
  tab = open_tab("/")
  (place, text, is_full) = each(
    ("progress", "?", false),
    ("progress", `{}`, false),
    ("progress", `{"records": {"First Bend": {"bends": [0, 9999, 0, 0, 0]}}}`, false),
    ("progress", `{"records": {"First Bend": {"bends": [0, 0, 0, 0, 0]}}}`, true),
    ("progress/First Bend", "?", false),
    ("progress/First Bend", `{}`, false),
    ("progress/First Bend", `{"bends": [0, 9999, 0, 0, 0]}`, false),
    ("progress/First Bend", `{"bends": [0, 0, 0, 0, 0]}`, true),
  )
  tab.set_storage_full(is_full)
  raise_first_peg(tab, 50)
  tab.set_storage_full(false)
  tab.store(:local, place, text)
  expect bend_of(tab, 1) == 50
}

test "the game goes on when nothing can be saved" {
  tab = open_tab("/")
  tab.set_storage_full(true)
  raise_first_peg(tab, 152)
  tab.click("Next level")
  expect tab.texts(css("h2")) == ["Off Center"]
}

fn is_on(tab: BrowserTab, button: Str) -> Bool { tab.attribute(button, "aria-pressed") == "true" }

test "choosing the level or table that's open leaves it as it is, and a reload starts it afresh" {
  set_time_limit(2m)
  tab = open_tab("/")
  raise_first_peg(tab, 50)
  for target in ["Hint", "Fine", "Level 1: First Bend"] { tab.click(target) }
  expect is_on(tab, "Hint") and tab.is_enabled("Undo")

  tab.click("Make a table")
  tab.type("Piece", "Amber pocket")
  enter(tab, [("X", 700)])
  open_table(tab, "My table 1")
  expect tab.is_visible("Play") and place_shown(tab) == "700, 480" and is_on(tab, "Fine")
  tab.click("Undo")
  expect place_shown(tab) == "630, 480"

  tab.reload()
  expect title(tab) == "My table 1" and tab.is_visible("Arrange")
  expect not is_on(tab, "Fine") and tab.is_disabled("Undo")
}
