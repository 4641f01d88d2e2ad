import test_tabs { css, open_tab, role }
import ./helpers/player {
  bend_of, delete, lined_up, my_tables, notice_shown, open_table, raise_first_peg, rename,
  saved_under, title,
}

with test_tabs

test "a made table has the cushion as it stood, is saved, and leaves its original alone" {
  set_time_limit(2m)
  tab = open_tab("/")
  raise_first_peg(tab, 152)
  progress = saved_under(tab, "progress")
  tab.click("Make a table")
  expect title(tab) == "My table 1" and lined_up(tab) == "7 of 7" and tab.is_disabled("Undo")
  expect not tab.is_visible("Next level") and not tab.is_visible("Hint")

  rename(tab, "My table 1", " First Bend ")
  tab.press("r")
  tab.press("h")
  tab.press_in("Peg 1", "shift+up")
  tab.reload()
  expect tab.texts(css(".rule")) == ["Mine · exactly 1 bounce"] and bend_of(tab, 1) == 10
  expect my_tables(tab) == ["First Bend", "Made from First Bend"]
  expect saved_under(tab, "progress") == progress

  tab.click("Level 1: First Bend, solved with no hint")
  tab.reload()
  expect tab.texts(css(".rule")) == ["Level 1 · exactly 1 bounce"] and bend_of(tab, 1) == 152
}

test "a name that's blank or too long is refused" {
  tab = open_tab("/")
  for target in ["Make a table", "My tables", "Rename My table 1"] { tab.click(target) }
  tab.type("Name", each("  ", "x".repeat(41)))
  tab.press("enter")
  expect tab.is_visible("A name has 1 to 40 characters.")
  tab.press("escape")
  expect tab.is_visible("Open My table 1")
}

test "a table can be copied and opened, and is deleted only after confirming" {
  set_time_limit(2m)
  tab = open_tab("/")
  for target in ["Level 2: Off Center", "Make a table"] { tab.click(target) }
  tab.press_in("Peg 2", "up")
  for target in ["My tables", "Copy My table 1"] { tab.click(target) }
  tab.press_in("Peg 2", "up")
  expect title(tab) == "My table 2" and bend_of(tab, 2) == 2
  open_table(tab, "My table 1")
  expect title(tab) == "My table 1" and bend_of(tab, 2) == 1 and not tab.is_visible(role(:dialog))

  for target in ["My tables", "Delete My table 2", "Cancel", "Delete My table 1", "Delete"] {
    tab.click(target)
  }

  expect title(tab) == "Off Center"
  tab.reload()
  expect bend_of(tab, 2) == 0 and my_tables(tab) == ["My table 2", "Made from Off Center"]
}

test "a damaged table doesn't open, and doesn't take the others with it" {
  tab = open_tab("/")
  for target in ["Make a table", "Level 2: Off Center", "Make a table"] { tab.click(target) }
  for name, text in saved_under(tab, "tables") {
    tab.store(:local, name, text?.replace(`"size":9`, `"size":99`))
  }

  tab.reload()
  expect title(tab) == "Off Center"
  open_table(tab, "My table 2")
  expect tab.is_visible("That table's save is damaged, so it can only be deleted.")
  tab.click("Back to the table")
  open_table(tab, "My table 1")
  expect title(tab) == "My table 1"
}

test "a table that's damaged while it's open is left, and can only be deleted" {
  set_time_limit(2m)
  tab = open_tab("/")
  for target in ["Level 2: Off Center", "Make a table"] { tab.click(target) }
  for name, text in saved_under(tab, "tables") {
    tab.store(:local, name, text?.replace(`"size":9`, `"size":99`))
  }

  expect title(tab) == "Off Center"
  for target in ["My tables", "Copy My table 1"] { tab.click(target) }
  expect notice_shown(tab) == "That table's save is damaged, so it can only be deleted."
  tab.click("Back to the table")
  expect my_tables(tab) == ["My table 1", "Made from Off Center"]
  delete(tab, "My table 1")
  expect my_tables(tab).is_empty()
}

test "a table can be made and played when nothing can be saved" {
  tab = open_tab("/")
  tab.set_storage_full(true)
  tab.click("Make a table")
  raise_first_peg(tab, 152)
  expect title(tab) == "My table 1" and lined_up(tab) == "7 of 7"
}
