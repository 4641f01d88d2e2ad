// Checks that what's needed for play is on the screen together.
import random
import test_tabs { BrowserTab, css, open_tab, role }
import ./helpers/openers { WindowSize, open_design, open_phone }
import ./helpers/player { bend_of, every_bend, lined_up, refusal_shown, slide, solve, touch }
import ./levels/catalog { levels }
import ./tables/sample_tables { fullest }

with test_tabs

const phones: List<WindowSize> = [(390, 664), (360, 640), (320, 568), (844, 390)]

// Each part is wholly in the window, holds all its words, and covers no other.
fn expect_all_in_sight(
  tab: BrowserTab,
  size: WindowSize,
  actions: List<Text>,
  last_tool: Str = "Hint",
) {
  var parts: List<Text> = [css("canvas"), css(".rule"), css(".tally [role=status]"), css(".misses")]
  parts += actions + ["Undo", "Redo", "Reset", "Fine", last_tool]
  parts.push(if tab.is_visible("My win") { "My win" } else { "More" })
  boxes = parts.map(part => tab.bounding_box(part))
  for i, box in boxes {
    expect 0.0 <= box.x and box.x + box.width <= F64(size.0)
    expect 0.0 <= box.y and box.y + box.height <= F64(size.1)
    expect not boxes[..i].any(other => other.overlaps(box))
  }

  expect not tab.overflows_horizontally(css("html, .rule, .tally, .console button"))
  expect tab.bounding_box(css("html")).height <= F64(size.1)
}

test "on a phone the table, the bounces, the count and the buttons show together" {
  set_time_limit(2m)
  size = each(phones)
  tab = open_phone(size, "Crossfire")
  expect tab.has_text(css(".rule"), "exactly 1 bounce") and lined_up(tab) == "2 of 14"
  expect_all_in_sight(tab, size, ["Shoot"])
}

test "a win on a phone keeps them all in sight, and doesn't move the table" {
  set_time_limit(2m)
  size = each(phones)
  tab = open_phone(size, "First Bend")
  before = tab.bounding_box(css("canvas"))
  touch(tab, 500, 263)
  slide(tab, 500, 111)
  expect tab.bounding_box(css("canvas")) == before
  tab.finger_up()
  expect bend_of(tab, 1) == 152 and tab.bounding_box(css("canvas")) == before
  expect_all_in_sight(tab, size, ["Replay", "Next level"])
}

// A paragraph that's cut short is less tall than the words in it.
fn expect_words_whole(tab: BrowserTab, words: Str) {
  expect tab.texts(css(".story p")) == [words]
  (shown, whole) = (tab.bounding_box(css(".story p")), tab.bounding_box(css(".story p span")))
  expect whole.y + whole.height <= shown.y + shown.height <= tab.bounding_box(css("canvas")).y
}

test "an upright phone shows all of First Bend's words, and all of its discovery" {
  set_time_limit(2m)
  tab = open_phone(each((390, 664), (360, 640)), "First Bend")
  expect_words_whole(tab, levels[0].brief)
  solve(tab, levels[0])
  expect_words_whole(tab, "All in! {levels[0].discovery}")
}

// The smallest phone's, and some others that are mostly small, each held both ways.
fn random_sizes(seed: Int) -> List<WindowSize> {
  var rng = random.new(seed), upright: List<WindowSize> = [(320, 568)]
  for widest in [440, 600, 900] {
    upright.push((rng.between(320, widest), rng.between(568, widest + 500)))
  }

  upright + upright.map(size => (size.1, size.0))
}

test "in a window of any size, every level keeps them all in sight, before and after a win" {
  set_time_limit(10m)
  number = each(0..levels.size)
  tab = open_phone((1280, 800), levels[number].name)
  solve(tab, levels[number])
  actions: List<Text> = if number + 1 < levels.size { ["Replay", "Next level"] } else { ["Replay"] }
  for size in random_sizes(number) {
    tab.press("r")
    tab.resize(size.0, size.1)
    expect_all_in_sight(tab, size, ["Shoot"])
    before = tab.bounding_box(css("canvas"))

    tab.press("ctrl+z")
    expect_all_in_sight(tab, size, actions)
    expect tab.bounding_box(css("canvas")) == before
  }
}

test "any change of the window's size drops a drag of a peg, a rail or a line" {
  set_time_limit(5m)
  x = each(500, 350, 100)
  tab = open_phone((1280, 800), "First Bend")

  // The first of these moves the table without changing its size.
  for (width, height) in [(1280, 900)] + random_sizes(x) {
    touch(tab, F64(x), 263)
    slide(tab, 600, 200)
    expect bend_of(tab, 1) != 0
    tab.resize(width, height)
    slide(tab, 600, 150)
    tab.finger_up()
    expect bend_of(tab, 1) == 0 and tab.is_disabled("Undo")
  }
}

test "the table is as wide as an upright phone, and as tall as a sideways one" {
  set_time_limit(2m)
  size = each(phones)
  box = open_phone(size, "Crossfire").bounding_box(css("canvas"))
  expect min(box.width, box.height) > F64(min(size.0, size.1)) - 1.0
}

test "every level can be chosen on a phone, from More if the page has no room for the list" {
  set_time_limit(5m)
  size = each(phones + [(568, 320)])
  tab = open_phone(size, "Crossfire")
  for i, level in levels {
    if size != (844, 390) { tab.tap("More") }
    tab.tap("Level {i + 1}: {level.name}")
    expect tab.texts(css("h2")) == [level.name] and not tab.is_visible(role(:dialog))
  }
}

test "by touch, My win brings back all of Full Circle's pegs, and doesn't move the table" {
  set_time_limit(5m)
  size = each((320, 568), (390, 664), (844, 390), (568, 320), (390, 844))
  tab = open_phone(size, "Full Circle")
  before = tab.bounding_box(css("canvas"))
  solve(tab, levels[13])
  tab.tap("Reset")
  expect lined_up(tab) == "4 of 24" and tab.bounding_box(css("canvas")) == before
  expect_all_in_sight(tab, size, ["Shoot"])

  if size != (844, 390) { tab.tap("More") }
  tab.tap("My win")
  expect not tab.is_visible(role(:dialog)) and lined_up(tab) == "24 of 24"
  expect every_bend(tab, 8) == levels[13].answer() and tab.bounding_box(css("canvas")) == before
  expect_all_in_sight(tab, size, ["Replay"])
  tab.tap("Undo")
  expect lined_up(tab) == "4 of 24"
}

test "More has all of the level's words, the sound and the help" {
  tab = open_phone((320, 568), "First Bend")
  tab.tap("More")
  expect tab.texts(css("dialog p")) == [levels[0].brief]
  tab.tap("Back to the table")

  solve(tab, levels[0])
  tab.tap("More")
  expect tab.texts(css("dialog p")) == ["All in! {levels[0].discovery}"]
  expect not tab.overflows_horizontally(role(:dialog))
  tab.tap("Turn the sound off")
  expect tab.is_visible("Turn the sound on")
  tab.tap("How to play")
  expect tab.is_visible("The rules")
  tab.tap("Back to the table")
  expect not tab.is_visible(role(:dialog))
}

test "words that are too long for a sideways phone scroll, and the page doesn't" {
  set_time_limit(2m)
  tab = open_phone((844, 390), "Full Circle")
  solve(tab, levels[13])
  (story, last_words) = (tab.bounding_box(css(".story")), css(".story p + p"))
  hidden = tab.bounding_box(last_words)
  expect hidden.y + hidden.height > story.y + story.height + 1.0

  tab.scroll_by(css(".story"), 0, 500)
  shown = tab.bounding_box(last_words)
  expect story.y < shown.y and shown.y + shown.height < story.y + story.height + 1.0
  expect_all_in_sight(tab, (844, 390), ["Replay"])
}

test "a large window has the list and the words beside the table, and no More" {
  tab = open_tab("/")
  box = tab.bounding_box(css("canvas"))
  expect [box.x, box.y, box.width, box.height].map(it => it.round()) == [340.0, 74.0, 932.0, 652.0]
  expect tab.is_visible("Level 14: Full Circle") and tab.is_visible(levels[0].brief)
  expect not tab.is_visible("More")
}

test "a win fits a tall, narrow phone, and the tightest window of each layout" {
  set_time_limit(2m)
  tab = open_phone((1280, 800), "Whispering Gallery")
  solve(tab, levels[6])
  for size in [(332, 837), (320, 800), (480, 800), (641, 640), (568, 368)] {
    tab.resize(size.0, size.1)
    expect_all_in_sight(tab, size, ["Replay", "Next level"])
  }
}

test "the fullest table and its count stay in sight, and stay put, as it's arranged and played" {
  set_time_limit(10m)
  tab = open_design(open_phone((1280, 800), "First Bend"), fullest())
  for size in each(phones + [(1280, 800), (390, 844)], random_sizes(1)) {
    tab.resize(size.0, size.1)
    before = tab.bounding_box(css("canvas"))
    touch(tab, 220, 560)
    slide(tab, 500, 250)
    expect refusal_shown(tab).contains("unbent") and tab.bounding_box(css("canvas")) == before
    tab.finger_up()

    // The panel scrolls in a window that's lower than an ordinary phone.
    var parts: List<Text> = [css(".refusal"), "Shoot", "Play"]
    if size.1 >= 568 or size == (844, 390) { parts += ["Piece", "Add", "Bounces", "X", "Color"] }
    expect_all_in_sight(tab, size, parts, last_tool: "Share")
    tab.tap("Play")
    expect_all_in_sight(tab, size, ["Shoot", "Arrange"], last_tool: "Share")
    tab.tap("Arrange")
    tab.press("ctrl+z")
  }
}
