// Checks that what's needed for play is on the screen together.
import random
import test_tabs { BrowserTab, css, open_blank_tab }
import ./levels/catalog { levels }
import ./player { bend_of, lined_up, slide, solve, touch }

with test_tabs

type WindowSize = (Int, Int)

const phones: List<WindowSize> = [(390, 664), (360, 640), (320, 568), (844, 390)]

fn open_phone(size: WindowSize, level_name: Str) -> BrowserTab {
  tab = open_blank_tab()
  tab.add_touch_screen()
  tab.resize(size.0, size.1)
  tab.store(:local, "progress", `{"last_opened": "` + level_name + `"}`)
  tab.visit("/")
  tab.set_frame_rate(5)
  tab
}

// Each part is wholly in the window, holds all its words, and covers no other.
fn expect_all_in_sight(tab: BrowserTab, size: WindowSize, actions: List<Text>) {
  var parts: List<Text> = [css("canvas"), css(".rule"), css(".tally [role=status]"), css(".misses")]
  parts += actions + ["Undo", "Redo", "Reset", "Fine", "Hint"]
  boxes = parts.map(part => tab.bounding_box(part))
  for i, box in boxes {
    expect 0.0 <= box.x and box.x + box.width <= F64(size.0)
    expect 0.0 <= box.y and box.y + box.height <= F64(size.1)
    expect not boxes[..i].any(other => other.overlaps(box))
  }

  expect not tab.overflows_horizontally(css("html, .rule, .tally, .console button"))
  expect tab.bounding_box(css("html")).height <= F64(size.1)
}

test "on a phone the table, the bounces, the count and the buttons show together" {
  set_time_limit(2m)
  size = each(phones)
  tab = open_phone(size, "Crossfire")
  expect tab.has_text(css(".rule"), "exactly 1 bounce") and lined_up(tab) == "2 of 14"
  expect_all_in_sight(tab, size, ["Shoot"])
}

test "a win on a phone keeps them all in sight, and doesn't move the table" {
  set_time_limit(2m)
  size = each(phones)
  tab = open_phone(size, "First Bend")
  before = tab.bounding_box(css("canvas"))
  touch(tab, 500, 263)
  slide(tab, 500, 111)
  expect tab.bounding_box(css("canvas")) == before
  tab.finger_up()
  expect bend_of(tab, 1) == 152 and tab.bounding_box(css("canvas")) == before
  expect_all_in_sight(tab, size, ["Replay", "Next level"])
}

// The smallest phone's, and some others that are mostly small, each held both ways.
fn random_sizes(seed: Int) -> List<WindowSize> {
  var rng = random.new(seed), upright: List<WindowSize> = [(320, 568)]
  for widest in [440, 600, 900] {
    upright.push((rng.between(320, widest), rng.between(568, widest + 500)))
  }

  upright + upright.map(size => (size.1, size.0))
}

test "in a window of any size, every level keeps them all in sight, before and after a win" {
  set_time_limit(5m)
  number = each(0..levels.size)
  tab = open_phone((1280, 800), levels[number].name)
  solve(tab, levels[number])
  actions: List<Text> = if number + 1 < levels.size { ["Replay", "Next level"] } else { ["Replay"] }
  for size in random_sizes(number) {
    tab.press("r")
    tab.resize(size.0, size.1)
    expect_all_in_sight(tab, size, ["Shoot"])
    before = tab.bounding_box(css("canvas"))

    tab.press("ctrl+z")
    expect_all_in_sight(tab, size, actions)
    expect tab.bounding_box(css("canvas")) == before
  }
}
