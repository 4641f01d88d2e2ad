import test_tabs { css, open_tab }
import ./helpers/pixels { look_at }
import ./helpers/player { solve }
import ./levels/catalog { levels }

with test_tabs

test "every level can be won with the mouse, and the last has no next one" {
  set_time_limit(5m)
  tab = open_tab("/")
  tab.set_frame_rate(10)
  for i, level in levels {
    if i > 0 { tab.click("Next level") }
    expect tab.texts(css("h2")) == [level.name] and tab.is_visible("Shoot")
    if i == 3 { tab.click("Hint") }
    solve(tab, level)
    expect tab.is_visible("Every shot scores.")
  }

  expect not tab.is_visible("Next level")
  expect tab.is_visible("You've solved 14 of 14 tables, and earned 13 stars.")
}

test "a level of two bounces says so" {
  tab = open_tab("/")
  tab.click("Level 9: Periscope")
  expect tab.texts(css(".rule")) == ["Level 9 · exactly 2 bounces"]
}

test "each color's balls and pocket are drawn in that color" {
  tab = open_tab("/")
  tab.click("Level 11: Crossfire")
  expect tab.count(css(".ball.amber")) == 7 and tab.count(css(".ball.blue")) == 7
  expect look_at(tab, 420, 568.5) == :amber and look_at(tab, 580, 568.5) == :blue

  // These are the cues.
  expect look_at(tab, 405, 201) == :amber and look_at(tab, 605, 201) == :blue
}
