import test_tabs { open_tab }
import ./helpers/pixels { look_at }
import ./helpers/player { bend_of, raise_first_peg }

with test_tabs

test "the arrow keys move the focused peg, and a run of them is one step to undo" {
  tab = open_tab("/")
  for key in ["up", "shift+up", "shift+up", "down", "down"] { tab.press_in("Peg 1", key) }
  expect bend_of(tab, 1) == 19 and look_at(tab, 500, 244.0 - 17.0) == :white
  tab.click("Undo")
  expect bend_of(tab, 1) == 0 and tab.is_disabled("Undo")
  expect look_at(tab, 500, 263.0 - 17.0) == :floor
}

test "a peg on the left of the table goes left for the left arrow" {
  tab = open_tab("/")
  tab.click("Level 14: Full Circle")
  tab.press_in("Peg 1", "left")
  tab.press_in("Peg 5", "left")
  expect bend_of(tab, 1) == 1 and bend_of(tab, 5) == -1
}

test "a peg that has been dragged takes the keys, and a held key stops at the win" {
  tab = open_tab("/")
  raise_first_peg(tab, 140)
  tab.key_down("up")
  for _ in 0..8 { tab.key_repeat("up") }
  expect bend_of(tab, 1) == 144 and tab.is_visible("Level 1: First Bend, solved with no hint")
}

test "undo comes back to a win that the arrow keys have gone past" {
  tab = open_tab("/")
  for _ in 0..18 { tab.press_in("Peg 1", "shift+up") }
  expect not tab.is_visible("Next level")
  tab.click("Undo")
  expect bend_of(tab, 1) == 160 and tab.is_visible("Next level")
}
