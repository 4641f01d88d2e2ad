// Goes back to a win on a level or a table, as a player would.
import test_tabs { BrowserTab, css, open_tab }
import ./helpers/openers { open_low_road }
import ./helpers/pixels { look_at, sees_ball_pass }
import ./helpers/player {
  add_piece, after_reset_and_my_win, bend_of, choose, enter, every_bend, grab, lined_up, move_to,
  my_tables, notice_shown, place_shown, press_share, pull_through, rename, saved_under, tab_to,
  take_peg_to,
}
import ./levels/finale { full_circle }
import ./tables/sample_tables { low_road_code }

with test_tabs

test "My win brings back a win in one step, with its chalk and without its balls" {
  set_time_limit(2m)
  tab = open_tab("/")
  expect tab.is_disabled("My win")
  take_peg_to(tab, 152)
  expect tab.is_disabled("My win")
  take_peg_to(tab, 100)
  expect lined_up(tab) == "2 of 7" and tab.is_enabled("My win")

  tab.click("My win")
  expect bend_of(tab, 1) == 152 and lined_up(tab) == "7 of 7" and tab.is_disabled("My win")
  expect not sees_ball_pass(tab, 520, 330)
  expect List.filled_by(9, i => look_at(tab, 181.0 + F64(i), 655)).has(:white)
  for (target, bend) in [("Undo", 100), ("Redo", 152)] {
    tab.click(target)
    expect bend_of(tab, 1) == bend
  }
}

test "a level's last win outlasts a reload, and is no other level's" {
  set_time_limit(2m)
  tab = open_tab("/")
  for bend in [152, 158] { take_peg_to(tab, bend) }
  for target in ["Reset", "Level 2: Off Center"] { tab.click(target) }
  tab.reload()
  expect tab.is_disabled("My win")
  tab.click("Level 1: First Bend, solved with no hint")
  expect bend_of(tab, 1) == 0
  tab.click("My win")
  expect bend_of(tab, 1) == 158 and tab.texts(css(".unaided")) == ["1"]
  tab.reload()
  expect bend_of(tab, 1) == 158
}

test "a win in the middle of a drag doesn't count, and My win ends a roll" {
  set_time_limit(2m)
  tab = open_tab("/")
  take_peg_to(tab, 152)
  tab.click("Reset")
  pull_through(tab, [150, 200])
  tab.pointer_up()
  expect lined_up(tab) == "1 of 7"

  pull_through(tab, [146])
  tab.press("w")
  expect lined_up(tab) == "7 of 7" and bend_of(tab, 1) == 146 and tab.is_disabled("My win")
  tab.press("escape")
  tab.pointer_up()
  expect bend_of(tab, 1) == 200

  for target in ["Shoot", "My win"] { tab.click(target) }
  expect bend_of(tab, 1) == 152 and not sees_ball_pass(tab, 520, 330)
}

test "a win that's reached by Undo or by an arrow key is the last one too" {
  set_time_limit(2m)
  tab = open_tab("/")
  for bend in [152, 158] { take_peg_to(tab, bend) }
  tab.click("Undo")
  expect after_reset_and_my_win(tab) == 152
  tab.press_in("Peg 1", "up")
  expect after_reset_and_my_win(tab) == 153
}

test "My win works when nothing can be saved" {
  tab = open_tab("/")
  tab.set_storage_full(true)
  take_peg_to(tab, 152)
  expect after_reset_and_my_win(tab) == 152
}

test "by the keyboard alone, My win brings back all of Full Circle's pegs in one step" {
  set_time_limit(5m)
  tab = open_tab("/")
  tab.set_frame_rate(5)
  choose(tab, "Level 14: Full Circle")
  for i, bend in full_circle.answer() {
    tab_to(tab, "Peg {i + 1}")
    outward = ["left", "left", "up", "right", "right", "right", "down", "left"][i]
    for _ in 0..bend / 10 { tab.press("shift+{outward}") }
    for _ in 0..bend % 10 { tab.press(outward) }
  }

  choose(tab, "Reset")
  expect lined_up(tab) == "4 of 24"
  choose(tab, "My win")
  expect lined_up(tab) == "24 of 24" and every_bend(tab, 8) == full_circle.answer()

  // The button that had the focus is now disabled, and the keys still work.
  if each(true, false) { tab.press("ctrl+z") } else { choose(tab, "Undo", key: "shift+tab") }
  expect lined_up(tab) == "4 of 24"
}

fn move_piece(tab: BrowserTab, piece: Str, field: Str, number: Int) {
  tab.type("Piece", piece)
  enter(tab, [(field, number)])
}

test "on a table that's been changed since, My win moves only the pegs" {
  set_time_limit(2m)
  tab = open_tab("/")
  take_peg_to(tab, 152)
  tab.click("Make a table")
  rename(tab, "My table 1", "Low Road")
  for piece in ["Amber fan", "Amber pocket"] { move_piece(tab, piece, "Y", 560) }
  for bend in [135, 100] { take_peg_to(tab, bend) }
  move_piece(tab, "Amber pocket", "X", 660)
  tab.reload()
  expect lined_up(tab) == "2 of 7"

  tab.click("My win")
  expect bend_of(tab, 1) == 135 and lined_up(tab) == "4 of 7"
  expect press_share(tab).starts_with("This table isn't won")
  tab.click("Arrange")
  tab.type("Piece", "Amber pocket")
  expect place_shown(tab) == "660, 560"

  // The link is letter for letter the one that was given before there was a My win.
  enter(tab, [("X", 630)])
  expect lined_up(tab) == "7 of 7" and press_share(tab).ends_with("#{low_road_code}")
  tab.click("Level 1: First Bend, solved with no hint")
  expect after_reset_and_my_win(tab) == 152
}

test "a shared table's win is the player's and not its maker's, and a copy doesn't take it" {
  set_time_limit(2m)
  tab = open_tab("/#{low_road_code}")
  expect tab.is_disabled("My win")
  tab.click("Hint")
  expect tab.is_disabled("My win")
  take_peg_to(tab, 140)
  for target in ["Reset", "Make a table"] { tab.click(target) }
  expect tab.is_disabled("My win")

  tab.visit("/#{low_road_code}")
  tab.click("My win")
  expect bend_of(tab, 1) == 140
  expect my_tables(tab)[..2] == ["Low Road", "Shared, solved with a hint"]
}

test "a copy has a win only if it's won as it stands, and My win works while arranging" {
  set_time_limit(2m)
  tab = open_low_road()
  for target in ["Reset", "My tables", "Copy Low Road"] { tab.click(target) }
  expect tab.is_disabled("My win")
  for target in ["My tables", "Open Low Road", "My win", "Make a table"] { tab.click(target) }
  expect after_reset_and_my_win(tab) == 135 and tab.is_visible("Piece")
}

test "a piece that's dragged through a win makes none, and one that's let go there does" {
  set_time_limit(2m)
  tab = open_low_road()
  move_piece(tab, "Amber pocket", "X", 700)
  take_peg_to(tab, 140)
  for (end, win) in [(700.0, 135), (630.0, 140)] {
    grab(tab, 700, 560)
    move_to(tab, 630, 560)
    expect lined_up(tab) == "7 of 7" and tab.is_disabled("My win")
    move_to(tab, end, 560)
    tab.pointer_up()
    expect after_reset_and_my_win(tab) == win
    take_peg_to(tab, 140)
  }
}

test "if a piece is in the win's way, My win says so, moves nothing and keeps the win" {
  set_time_limit(2m)
  tab = open_low_road()
  take_peg_to(tab, 20)
  add_piece(tab, "Pillar")
  enter(tab, [("Y", 120), ("X", 500)])
  saved = saved_under(tab, "tables")
  tab.click("My win")
  expect notice_shown(tab).starts_with("A piece is now in the way")
  tab.click("Back to the table")
  expect bend_of(tab, 1) == 20 and place_shown(tab) == "500, 120"
  expect saved_under(tab, "tables") == saved

  for target in ["Remove", "My win"] { tab.click(target) }
  expect bend_of(tab, 1) == 135 and lined_up(tab) == "7 of 7"
}
