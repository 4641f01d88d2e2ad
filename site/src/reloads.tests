// Which level or table each tab shows, after a reload and when it's new.
import test_tabs { css, open_tab }
import ./player { bend_of, my_tables, title }
import ./tables/link { low_road_code }

with test_tabs

test "a reload keeps the tab's own level or table, and a new tab starts on what was opened last" {
  set_time_limit(2m)
  first = open_tab("/")
  first.click("Level 3: The Gate")
  second = open_tab("/#{low_road_code}")
  first.press_in("Peg 1", "up")
  first.reload()
  expect title(first) == "The Gate" and bend_of(first, 1) == 1
  expect title(open_tab("/")) == "Low Road"

  first.click("Level 2: Off Center")
  second.reload()
  expect title(second) == "Low Road"

  for target in ["My tables", "Delete Low Road", "Delete"] { first.click(target) }
  second.reload()
  expect second.has_text(css(".rule"), "Level") and my_tables(second).is_empty()
}
