import test_tabs { css, open_tab, role }
import ./helpers/pixels { sees_ball_pass }
import ./helpers/player { bend_of, raise_first_peg }

with test_tabs

test "each shortcut does what the help says" {
  set_time_limit(2m)
  tab = open_tab("/")
  tab.press("n")
  expect tab.texts(css("h2")) == ["First Bend"]
  tab.press("h")
  expect tab.attribute("Hint", "aria-pressed") == "true"
  tab.press("s")
  expect sees_ball_pass(tab, 470, 380)

  raise_first_peg(tab, 152)
  for (key, bend) in [("ctrl+z", 0), ("ctrl+shift+z", 152), ("r", 0), ("ctrl+z", 152)] {
    tab.press(key)
    expect bend_of(tab, 1) == bend
  }

  for key in ["r", "w"] { tab.press(key) }
  expect bend_of(tab, 1) == 152

  tab.press("n")
  expect tab.texts(css("h2")) == ["Off Center"]
}

test "the help opens and closes, and keys don't reach the table behind it" {
  tab = open_tab("/")
  raise_first_peg(tab, 50)
  tab.click("How to play")
  tab.press("r")
  tab.click("Back to the table")
  expect not tab.is_visible(role(:dialog)) and bend_of(tab, 1) == 50
  tab.press("?")
  expect tab.is_visible(role(:dialog))
}
