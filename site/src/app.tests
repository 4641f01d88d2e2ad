import test_tabs { BrowserTab, css, open_tab, wait }
import ./helpers/pixels { look_at, sees_ball_pass }
import ./helpers/player { drag_pegs, grab, lined_up, raise_first_peg }
import ./levels/one_bounce { sunbeams }
import ./rules/samples { with_pegs }

with test_tabs

test "a played ball passes along its previewed path, and a miss wins nothing" {
  set_time_limit(2m)
  tab = open_tab("/")
  tab.click("Shoot")

  // The last shot goes from (370, 480) to (560, 290) at 45 degrees, and then to (830, 560).
  for (x, y) in [(520.0, 330.0), (700.0, 430.0), (800.0, 530.0)] {
    expect look_at(tab, x, y) == :cloth
    expect sees_ball_pass(tab, x, y)
  }

  wait(2s)
  expect look_at(tab, 800, 533) == :cloth
  expect lined_up(tab) == "1 of 7" and tab.count(css(".discovery")) == 0
}

test "lining up every shot releases the balls, and says what was found" {
  tab = open_tab("/")
  raise_first_peg(tab, 152)
  expect tab.has_text(css(".discovery"), "a piece of an ellipse") and tab.is_visible("Replay")

  // This is on the last shot's line.
  expect look_at(tab, 520, 330) == :cloth
  expect sees_ball_pass(tab, 520, 330)

  tab.click("Undo")
  expect tab.count(css(".discovery")) == 0 and tab.is_visible("Shoot")
}

test "First Bend is won as README.md shows" {
  set_time_limit(2m)
  tab = open_tab("/")
  expect tab.has_text(css(".tally"), "1 of 7 lined up")
  grab(tab, 500, 263)
  tab.pointer_up()
  for _ in 0..15 { tab.press("shift+up") }
  expect lined_up(tab) == "7 of 7" and sees_ball_pass(tab, 520, 330)
}

test "a stray click just after a win doesn't lose its balls" {
  set_time_limit(2m)
  tab = open_tab("/")
  raise_first_peg(tab, 152)
  grab(tab, 500, each(111.0, 680.0))
  tab.pointer_up()
  expect sees_ball_pass(tab, 520, 330)
}

test "a win leads on to the next level, which starts with nothing to undo" {
  tab = open_tab("/")
  expect not tab.is_visible("Next level")
  raise_first_peg(tab, 152)
  tab.click("Next level")
  expect tab.texts(css("h2")) == ["Off Center"] and tab.texts(css("[aria-current]")) == ["2"]
  expect tab.texts(css(".rule")) == ["Level 2 · exactly 1 bounce"]
  expect tab.is_disabled("Undo") and tab.is_visible("Shoot")
}

test "a win chalks the rest of the ellipse, out beyond the table" {
  tab = open_tab("/")
  tab.set_frame_rate(5)
  raise_first_peg(tab, 152)
  wait(7s)

  // With foci 130 from (500, 480) and a height of 342, it passes about (185, 655).
  expect List.filled_by(9, i => look_at(tab, 181.0 + F64(i), 655)).has(:white)
}

// A parabola with its focus at (640, 418) and its tip about 178 east of that crosses the bottom
// rail near (745, 645).
fn shows_parabola(tab: BrowserTab) -> Bool {
  List.filled_by(30, i => 730.0 + F64(i)).any(x => look_at(tab, x, 645) == :white)
}

test "a win of the player's own on Sunbeams chalks a parabola, which outlasts a reload" {
  set_time_limit(2m)
  (pegs, count, is_chalked) = each(
    ([-115, 53, 12], "8 of 8", true),
    ([-130, 49, 3], "8 of 8", true),
    ([-115, 30, 12], "2 of 8", false),
  )
  tab = open_tab("/")
  tab.set_frame_rate(5)
  tab.click("Level 4: Sunbeams")
  drag_pegs(tab, sunbeams, with_pegs(sunbeams, pegs).bends)
  wait(4s)
  expect lined_up(tab) == count and shows_parabola(tab) == is_chalked
  tab.reload()
  expect lined_up(tab) == count and shows_parabola(tab) == is_chalked
}

test "the sound stays off after a reload" {
  tab = open_tab("/")
  tab.click("Turn the sound off")
  tab.reload()
  expect tab.is_visible("Turn the sound on")
}

test "random clicks, keys and reloads never break the page" {
  set_time_limit(2m)
  tab = open_tab("/")
  tab.set_frame_rate(5)
  tab.run_random_steps(40)
}

test "nor do they while a table is being arranged" {
  set_time_limit(5m)
  tab = open_tab("/")
  tab.set_frame_rate(5)
  tab.click("Make a table")
  tab.type("Piece", "Amber fan")
  tab.resize(390, 664)
  tab.run_random_steps(60)
}
