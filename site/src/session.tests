import test_tabs { BrowserTab, css, open_tab }
import ./helpers/pixels { look_at }
import ./helpers/player {
  enter, grab, lined_up, move_to, open_table, place_shown, raise_first_peg, title,
}

with test_tabs

test "the open level, each cushion and each medal outlast a reload" {
  tab = open_tab("/")
  raise_first_peg(tab, 152)
  tab.click("Next level")
  tab.reload()
  expect tab.texts(css("h2")) == ["Off Center"]
  tab.click("Level 1: First Bend, solved with no hint")
  expect lined_up(tab) == "7 of 7"

  // Neither a reset nor a later hint takes the medal away.
  tab.click("Reset")
  tab.click("Hint")
  tab.reload()
  expect lined_up(tab) == "1 of 7" and tab.texts(css(".unaided")) == ["1"]
}

test "a drag that passes through the answer, or is never finished, wins nothing" {
  tab = open_tab("/")
  grab(tab, 500, 263)
  move_to(tab, 500, 111)
  expect lined_up(tab) == "7 of 7" and lined_up(open_tab("/")) == "1 of 7"
  move_to(tab, 500, 50)
  tab.pointer_up()
  expect tab.count(css(".unsolved")) == 14
}

test "the hint chalks a ring for the peg, and a reload doesn't win back the star" {
  tab = open_tab("/")
  tab.click("Hint")
  expect look_at(tab, 516, 111) == :white and look_at(tab, 484, 111) == :white
  tab.click("Hint")
  expect look_at(tab, 516, 111) == :floor
  tab.reload()
  raise_first_peg(tab, 152)
  expect tab.is_visible("Level 1: First Bend, solved with a hint")
}

test "a hint costs the star even if it can't be saved" {
  tab = open_tab("/")
  tab.set_storage_full(true)
  tab.click("Hint")
  tab.set_storage_full(false)
  raise_first_peg(tab, 152)
  expect tab.texts(css(".hinted")) == ["1"]
}

test "a hint doesn't follow the player to another level" {
  tab = open_tab("/")
  tab.click("Hint")
  tab.click("Level 2: Off Center")
  expect tab.attribute("Hint", "aria-pressed") == "false"
}

test "the game goes on when nothing can be saved" {
  tab = open_tab("/")
  tab.set_storage_full(true)
  raise_first_peg(tab, 152)
  tab.click("Next level")
  expect tab.texts(css("h2")) == ["Off Center"]
}

fn is_on(tab: BrowserTab, button: Str) -> Bool { tab.attribute(button, "aria-pressed") == "true" }

test "choosing the level or table that's open leaves it as it is, and a reload starts it afresh" {
  set_time_limit(2m)
  tab = open_tab("/")
  raise_first_peg(tab, 50)
  for target in ["Hint", "Fine", "Level 1: First Bend"] { tab.click(target) }
  expect is_on(tab, "Hint") and tab.is_enabled("Undo")

  tab.click("Make a table")
  tab.type("Piece", "Amber pocket")
  enter(tab, [("X", 700)])
  open_table(tab, "My table 1")
  expect tab.is_visible("Play") and place_shown(tab) == "700, 480" and is_on(tab, "Fine")
  tab.click("Undo")
  expect place_shown(tab) == "630, 480"

  tab.reload()
  expect title(tab) == "My table 1" and tab.is_visible("Arrange")
  expect not is_on(tab, "Fine") and tab.is_disabled("Undo")
}
