// Tabs that have different levels or tables open.
import test_tabs { css, open_blank_tab, open_tab }
import ../helpers/openers { open_design }
import ../helpers/player {
  bend_of, enter, grab, move_to, my_tables, path_of, press_share, raise_first_peg, solve,
}
import ../levels/catalog { levels }
import ../tables/design { Design }
import ../tables/sample_tables { low_road_at }

with test_tabs

test "two tabs keep each other's medals, even in the middle of a drag" {
  (first, second) = (open_tab("/"), open_tab("/"))
  grab(first, 500, 263)
  second.click("Level 2: Off Center")
  solve(second, levels[1])
  move_to(first, 500, 111)
  first.pointer_up()
  second.reload()
  expect first.texts(css(".unaided")) == ["1", "2"] and second.texts(css(".unaided")) == ["1", "2"]
}

test "another tab's hint, or its work on another level, leaves this tab's undo alone" {
  (first, second) = (open_tab("/"), open_tab("/"))
  raise_first_peg(first, 50)
  second.click("Hint")
  second.click("Level 2: Off Center")
  second.press_in("Peg 1", "up")
  expect first.texts(css("h2")) == ["First Bend"] and bend_of(first, 1) == 50
  first.click("Undo")
  expect bend_of(first, 1) == 0
}

test "tables of one name, even a level's, share no progress" {
  set_time_limit(2m)
  maker = open_design(open_blank_tab(), Design { ..low_road_at(135), name: "First Bend" })
  narrow = press_share(maker)
  maker.type("Piece", "Amber pocket")
  enter(maker, [("Radius", 30)])
  first = open_tab(path_of(narrow), browser: "friend")
  second = open_tab(path_of(press_share(maker)), browser: "friend")

  raise_first_peg(first, 135)
  expect my_tables(second) == ["First Bend", "Shared, solved with no hint", "First Bend", "Shared"]
  expect bend_of(second, 1) == 0
  first.click("Level 1: First Bend")
  expect bend_of(first, 1) == 0 and first.count(css(".unsolved")) == 14
}
