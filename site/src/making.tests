// Makes, wins and shares Low Road from start to finish, by the keyboard alone and by touch.
import test_tabs { BrowserTab, css, open_tab, role }
import ./helpers/openers { open_phone }
import ./helpers/pixels { look_at, sees_ball_pass }
import ./helpers/player {
  bend_of, choose, lined_up, notice_shown, place_shown, slide, tab_to, title, touch,
}
import ./tables/link { design_in }
import ./tables/sample_tables { low_road_at }

with test_tabs

fn press_all(tab: BrowserTab, keys: Str) {
  for key in keys.split(' ') { tab.press(key) }
}

fn expect_low_road_shared(tab: BrowserTab) {
  expect design_in(tab.value("Link").cut('#').1 else "") == low_road_at(135)
  tab.reload()
  expect title(tab) == "Low Road" and bend_of(tab, 1) == 135 and lined_up(tab) == "7 of 7"
}

test "Low Road is made and shared by the keyboard alone" {
  set_time_limit(5m)
  tab = open_tab("/")
  tab.set_frame_rate(5)
  tab_to(tab, "Peg 1", key: "shift+tab")
  press_all(tab, "{"shift+up ".repeat(15)}up up")
  choose(tab, "Make a table", key: "shift+tab")
  expect lined_up(tab) == "7 of 7"
  for target in ["My tables", "Rename My table 1"] { choose(tab, target) }
  press_all(tab, "shift+l o w space shift+r o a d enter escape")

  // The cue's place is typed, and the pocket is moved by the arrows.
  tab_to(tab, "Piece")
  tab.press("down")
  tab_to(tab, "Y")
  press_all(tab, "5 6 0 enter")
  tab_to(tab, "Piece", key: "shift+tab")
  tab.press("down")
  tab_to(tab, css("canvas"))
  for _ in 0..8 { tab.press("shift+down") }
  choose(tab, "Share")
  expect notice_shown(tab).contains("isn't won")
  tab.press("escape")
  expect lined_up(tab) == "3 of 7"

  tab_to(tab, "Peg 1", key: "shift+tab")
  tab.set_frame_rate(60)
  press_all(tab, "shift+down shift+down up up up")
  expect sees_ball_pass(tab, 520, 410)
  choose(tab, "Share")
  expect_low_road_shared(tab)

  // With foci 130 from (500, 560) and a height of about 405, the ellipse passes near (75, 560).
  expect List.filled_by(16, i => look_at(tab, 67.0 + F64(i), 560)).has(:white)
  choose(tab, "Level 1: First Bend, solved with no hint")
  expect bend_of(tab, 1) == 152 and lined_up(tab) == "7 of 7" and look_at(tab, 630, 495) == :hole
}

fn swipe(tab: BrowserTab, x: F64, from_y: F64, to_y: F64) {
  before = tab.bounding_box(css("canvas"))
  touch(tab, x, from_y)
  expect tab.bounding_box(css("canvas")) == before
  slide(tab, x, to_y)
  tab.finger_up()
  expect tab.bounding_box(css("canvas")) == before
}

test "Low Road is made and shared by touch, on a phone held either way" {
  set_time_limit(5m)
  tab = open_phone(each((390, 664), (844, 390)), "First Bend")
  swipe(tab, 500, 263, 111)
  for target in ["More", "Make a table", "More", "My tables", "Rename My table 1"] {
    tab.tap(target)
  }

  tab.type("Name", "Low Road")
  for target in ["Save", "Back to the table"] { tab.tap(target) }
  for x in [370.0, 630.0] { swipe(tab, x, 480, 560) }
  expect place_shown(tab) == "630, 560" and lined_up(tab) == "3 of 7"
  for target in ["Add", role(:menuitem, "Pillar"), "Remove", "Play"] { tab.tap(target) }
  swipe(tab, 500, 111, 128)
  tab.tap("Share")
  expect_low_road_shared(tab)
}
