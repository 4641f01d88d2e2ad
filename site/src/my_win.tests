// Goes back to a win on a level, as a player would.
import test_tabs { BrowserTab, css, open_blank_tab, open_tab }
import ./player { bend_of, grab, lined_up, look_at, move_to, sees_ball_pass }

with test_tabs

// Takes hold of First Bend's peg, wherever it is, and pulls it through these bends.
fn pull_through(tab: BrowserTab, bends: [Int]) {
  grab(tab, 500, F64(263 - (bend_of(tab, 1) else panic("there's a peg"))))
  for bend in bends { move_to(tab, 500, F64(263 - bend)) }
}

fn take_peg_to(tab: BrowserTab, bend: Int) {
  pull_through(tab, [bend])
  tab.pointer_up()
  expect bend_of(tab, 1) == bend
}

fn after_reset_and_my_win(tab: BrowserTab) -> Int? {
  for target in ["Reset", "My win"] { tab.click(target) }
  bend_of(tab, 1)
}

test "My win brings back a win in one step, with its chalk and without its balls" {
  set_time_limit(2m)
  tab = open_tab("/")
  expect tab.is_disabled("My win")
  take_peg_to(tab, 152)
  expect tab.is_disabled("My win")
  take_peg_to(tab, 100)
  expect lined_up(tab) == "2 of 7" and tab.is_enabled("My win")

  tab.click("My win")
  expect bend_of(tab, 1) == 152 and lined_up(tab) == "7 of 7" and tab.is_disabled("My win")
  expect not sees_ball_pass(tab, 520, 330)
  expect List.filled_by(9, i => look_at(tab, 181.0 + F64(i), 655)).has(:white)
  for (target, bend) in [("Undo", 100), ("Redo", 152)] {
    tab.click(target)
    expect bend_of(tab, 1) == bend
  }
}

test "a level's last win outlasts a reload, and is no other level's" {
  set_time_limit(2m)
  tab = open_tab("/")
  for bend in [152, 158] { take_peg_to(tab, bend) }
  for target in ["Reset", "Level 2: Off Center"] { tab.click(target) }
  tab.reload()
  expect tab.is_disabled("My win")
  tab.click("Level 1: First Bend, solved with no hint")
  expect bend_of(tab, 1) == 0
  tab.click("My win")
  expect bend_of(tab, 1) == 158 and tab.texts(css(".unaided")) == ["1"]
  tab.reload()
  expect bend_of(tab, 1) == 158
}

test "a win in the middle of a drag doesn't count, and My win ends a roll" {
  set_time_limit(2m)
  tab = open_tab("/")
  take_peg_to(tab, 152)
  tab.click("Reset")
  pull_through(tab, [150, 200])
  tab.pointer_up()
  expect lined_up(tab) == "1 of 7"

  pull_through(tab, [146])
  tab.press("w")
  expect lined_up(tab) == "7 of 7" and bend_of(tab, 1) == 146 and tab.is_disabled("My win")
  tab.press("escape")
  tab.pointer_up()
  expect bend_of(tab, 1) == 200

  for target in ["Shoot", "My win"] { tab.click(target) }
  expect bend_of(tab, 1) == 152 and not sees_ball_pass(tab, 520, 330)
}

test "a win that's reached by Undo or by an arrow key is the last one too" {
  set_time_limit(2m)
  tab = open_tab("/")
  for bend in [152, 158] { take_peg_to(tab, bend) }
  tab.click("Undo")
  expect after_reset_and_my_win(tab) == 152
  tab.press_in("Peg 1", "up")
  expect after_reset_and_my_win(tab) == 153
}

test "tabs on the same level share its win" {
  set_time_limit(2m)
  (first, second) = (open_tab("/"), open_tab("/"))
  take_peg_to(first, 152)
  take_peg_to(second, 158)
  expect after_reset_and_my_win(first) == 158 and bend_of(second, 1) == 158
}

test "in a save from before My win, a level has a win only if it's won as it stands" {
  set_time_limit(2m)
  tab = open_blank_tab()
  tab.store(
    :local,
    "progress",
    `{"last_opened":"First Bend","records":{`
      + `"First Bend":{"bends":[0,152,0,0,0],"medal":"unaided","has_seen_hint":false},`
      + `"Off Center":{"bends":[0,0,0,0,0,0,0],"medal":"unaided","has_seen_hint":false}}}`,
  )
  tab.visit("/")
  expect after_reset_and_my_win(tab) == 152
  tab.click("Level 2: Off Center, solved with no hint")
  expect tab.is_disabled("My win") and tab.texts(css(".unaided")) == ["1", "2"]
}

test "My win works when nothing can be saved" {
  tab = open_tab("/")
  tab.set_storage_full(true)
  take_peg_to(tab, 152)
  expect after_reset_and_my_win(tab) == 152
}
