import test_tabs { BrowserTab, css, open_blank_tab, open_tab }
import ./helpers/pixels { Seen, bare_in_twelve, look_at }
import ./helpers/player { bend_of, grab, lined_up, move_to, raise_first_peg, slide, touch }

with test_tabs

test "the first table is drawn with its cushion, its pocket and its shots" {
  tab = open_tab("/")
  expect [200.0, 264.0, 277.0, 330.0].map(y => look_at(tab, 800, y))
    == [:floor, :wood, :rubber, :cloth]
  expect look_at(tab, 630, 490) == :hole

  // The middle shot leaves (370, 480) at 20 degrees from north, and the cushion is 190 away.
  expect look_at(tab, 439.2, 290) == :amber
}

test "the paths and the tally follow a peg while it's dragged" {
  tab = open_tab("/")
  expect lined_up(tab) == "1 of 7" and tab.texts(css(".misses")) == ["6 miss."]
  expect tab.count(css(".ball")) == 7 and tab.count(css(".ball.scores")) == 1
  grab(tab, 500, 263)
  move_to(tab, 500, 111)
  expect lined_up(tab) == "7 of 7" and tab.texts(css(".misses")) == ["Every shot scores."]

  // The middle shot now goes on to the top of the arch, at y = 138.
  expect look_at(tab, 494.5, 138) == :amber and look_at(tab, 320, 240) == :cloth
}

test "undo, redo and reset redraw the table" {
  tab = open_tab("/")
  expect ["Undo", "Redo", "Reset"].all(button => tab.is_disabled(button))
  raise_first_peg(tab, 200)
  for (button, seen) in [
    ("Undo", Seen.floor),
    ("Redo", :cloth),
    ("Reset", :floor),
    ("Undo", :cloth),
  ] {
    tab.click(button)
    expect look_at(tab, 320, 220) == seen
  }
}

test "Escape drops a drag, though the button is still down" {
  tab = open_tab("/")
  grab(tab, 500, 263)
  move_to(tab, 500, 111)
  tab.press("escape")
  move_to(tab, 500, 110)
  tab.pointer_up()
  expect lined_up(tab) == "1 of 7" and tab.is_disabled("Undo")
}

test "a second finger is ignored, and an interrupted touch is dropped" {
  tab = open_tab("/")
  touch(tab, 500, 263)
  slide(tab, 500, 111)
  touch(tab, 700, 500, finger: 2)
  slide(tab, 300, 400, finger: 2)
  tab.finger_up(finger: 2)
  expect lined_up(tab) == "7 of 7"
  tab.cancel_touch()
  expect lined_up(tab) == "1 of 7"
}

test "dragging the rail slides the whole stretch" {
  tab = open_tab("/")
  tab.click("Level 3: The Gate")
  grab(tab, 340, 263)
  move_to(tab, 340, 163)
  tab.pointer_up()
  expect [260.0, 450.0, 720.0].all(x => look_at(tab, x, 177) == :rubber)
}

test "a freehand line shows in chalk, bends the cushion and can win" {
  tab = open_tab("/")
  grab(tab, 200, 138)
  move_to(tab, 400, 138)
  expect look_at(tab, 250, 138) == :white and lined_up(tab) == "1 of 7"
  move_to(tab, 600, 138)
  tab.pointer_up()
  expect look_at(tab, 250, 138) == :floor and tab.is_visible("Next level")
}

test "Shift, or the Fine button, makes a drag a quarter as long" {
  tab = open_tab("/")
  if each(true, false) { tab.click("Fine") } else { tab.key_down("shift") }
  raise_first_peg(tab, 100)
  expect bend_of(tab, 1) == 25
}

test "on a phone the table is turned, a finger can win, and nothing moves or spills" {
  tab = open_blank_tab()
  tab.add_touch_screen()
  tab.resize(390, 800, pixel_ratio: 2.0)
  tab.visit("/")
  before = tab.bounding_box(css("canvas"))
  expect before.height > before.width and look_at(tab, 630, 495) == :hole
  touch(tab, 500, 263)
  slide(tab, 500, 111)
  tab.finger_up()
  expect tab.is_visible("Next level") and tab.bounding_box(css("canvas")) == before
  expect not tab.overflows_horizontally(css("html"))

  // The peg's track now runs from left to right.
  tab.press_in("Peg 1", "left")
  expect bend_of(tab, 1) == 151
}

test "a peg that's dragged at the pillar stops with its rail against the stone" {
  tab = open_tab("/")
  tab.click("Level 5: The Pillar")
  grab(tab, 500, 303)
  move_to(tab, 500, 100)
  tab.pointer_up()

  // The cushion starts 94 from the pillar, and the rail is 36 wide.
  expect bend_of(tab, 3) == 58
}

test "a line that's drawn too near the pillar still moves the pegs beyond it" {
  tab = open_tab("/")
  tab.click("Level 5: The Pillar")
  grab(tab, 30, 375)
  for (x, y) in [(70, 350), (285, 247), (500, 262), (715, 259), (930, 367)] {
    move_to(tab, F64(x), F64(y))
  }

  tab.pointer_up()

  // The line asks for 68 of the middle peg, whose rail meets the stone at 51.
  expect [1, 2, 3, 4, 5].map(peg => bend_of(tab, peg)) == [-20, 83, 51, 71, -37]
}

// How many of 24 rows, from y = 400 down, show a path that left the top cushion at `bounce_x`.
fn rows_inked(tab: BrowserTab, bounce_x: F64, slope: F64) -> Int {
  List.filled_by(24, row => 400.0 + F64(row)).count(y => {
    x = bounce_x + (y - 290.0) / slope
    [x, x - 1.0, x + 1.0].any(near => look_at(tab, near, y) == :amber)
  })
}

test "after its bounce, a path that scores is solid, and one that misses is dashed" {
  tab = open_tab("/")

  // The last two shots leave (370, 480) at 53.3 and 45 degrees.
  expect rows_inked(tab, 511.5, 1.343) == 24
  expect 8 <= rows_inked(tab, 560, 1) <= 18
}

test "Telescope's misses are dashed, though each runs three times along one line" {
  set_time_limit(2m)
  tab = open_tab("/")
  tab.click("Level 10: Telescope")
  expect lined_up(tab) == "0 of 10"
  for y in [90.0, 117.5, 145.0, 172.5, 200.0, 500.0, 527.5, 555.0, 582.5, 610.0] {
    for x in [85.0, 400.0, 760.0] { expect 3 <= bare_in_twelve(tab, x, y) <= 6 }
  }
}

test "Sunbeams' misses are dashed, wherever a straight cushion sends them back from" {
  set_time_limit(5m)
  tab = open_tab("/")
  tab.click("Level 4: Sunbeams")
  for position in 0..=12 {
    expect [1, 2, 3].all(peg => bend_of(tab, peg) == position) and lined_up(tab) == "0 of 8"
    for path in 0..8 {
      expect 3 <= bare_in_twelve(tab, 170.0 + 50.0 * F64(path), 112.0 + 68.0 * F64(path)) <= 6
    }

    for peg in 1..=3 { tab.press_in("Peg {peg}", "right") }
  }
}

test "a post is drawn at the size that stops a ball" {
  tab = open_tab("/")
  tab.click("Level 3: The Gate")
  expect look_at(tab, 569, 445) == :white and look_at(tab, 562, 445) == :cloth
}

test "leaving the tab drops a drag" {
  tab = open_tab("/")
  grab(tab, 500, 263)
  move_to(tab, 500, 111)
  tab.hide()
  tab.show()
  expect bend_of(tab, 1) == 0
}

test "turning a phone in the middle of a drag doesn't fling the peg" {
  tab = open_blank_tab()
  tab.add_touch_screen()
  tab.resize(390, 664)
  tab.visit("/")
  touch(tab, 500, 263)
  slide(tab, 500, 200)
  tab.resize(664, 390)

  // The finger stays where it was on the glass, which is now over the table's far corner.
  slide(tab, 135, 655)
  tab.finger_up()
  expect bend_of(tab, 1) == 0
}
