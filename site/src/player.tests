// What the page tests do as a player would. Positions are in the room's units.
import json
import test_tabs { BrowserTab, TestColor, css, open_blank_tab, wait }
import ./rules/board { Board }
import ./rules/geometry { Point }
import ./rules/level { Level }
import ./rules/progress { Progress }
import ./rules/shot { Color }
import ./saves/older { OlderLevels, OlderTables }
import ./tables/design { Design }

// Opens the page as if it had been left on this board.
pub fn open_board(board: Board) -> BrowserTab {
  var progress = Progress {}
  progress.remember(board)
  saved = OlderLevels { last_opened: board.level.name, records: progress.records }
  tab = open_blank_tab()
  tab.store(:local, "progress", json.encode(saved))
  tab.visit("/")
  tab
}

fn canvas() -> Text { css("canvas") }

// Where a point of the room is on the canvas, which a phone shows turned clockwise.
fn pixel(tab: BrowserTab, x: F64, y: F64) -> (F64, F64) {
  box = tab.bounding_box(canvas())
  if box.width > box.height {
    (x * box.width / 1000.0, y * box.height / 700.0)
  } else {
    ((700.0 - y) * box.width / 700.0, x * box.height / 1000.0)
  }
}

pub fn move_to(tab: BrowserTab, x: F64, y: F64) {
  (left, top) = pixel(tab, x, y)
  tab.point_at(canvas(), left, top)
}

pub fn grab(tab: BrowserTab, x: F64, y: F64) {
  move_to(tab, x, y)
  tab.pointer_down()
}

// Drags the first level's peg, which starts at (500, 263), up by this much.
pub fn raise_first_peg(tab: BrowserTab, rise: F64) {
  grab(tab, 500, 263)
  move_to(tab, 500, 263.0 - rise)
  tab.pointer_up()
}

pub fn touch(tab: BrowserTab, x: F64, y: F64, finger: Int = 1) {
  (left, top) = pixel(tab, x, y)
  tab.finger_down(canvas(), left, top, finger: finger)
}

pub fn slide(tab: BrowserTab, x: F64, y: F64, finger: Int = 1) {
  (left, top) = pixel(tab, x, y)
  tab.finger_move(canvas(), left, top, finger: finger)
}

pub fn bend_of(tab: BrowserTab, peg: Int) -> Int? {
  (try tab.attribute("Peg {peg}", "aria-valuenow")).to_int()
}

pub fn every_bend(tab: BrowserTab, pegs: Int) -> List<Int> {
  List.filled_by(pegs, i => bend_of(tab, i + 1) else panic("the table has that many pegs"))
}

pub fn lined_up(tab: BrowserTab) -> Text { tab.texts(css(".tally strong")).join("") }

// The table mustn't be turned.
pub fn colors_at(tab: BrowserTab, spots: [Point]) -> List<TestColor> {
  scale = tab.bounding_box(canvas()).width / 1000.0
  spots.map(spot => tab.color_at(canvas(), spot.x * scale, spot.y * scale))
}

pub type Seen = floor | cloth | rubber | wood | hole | amber | blue | white

pub table paint_of(color: Color) -> Seen {
  :amber => :amber
  :blue  => :blue
}

// What the canvas shows at a point, going by its color.
pub fn look_at(tab: BrowserTab, x: F64, y: F64) -> Seen {
  (left, top) = pixel(tab, x, y)
  seen_as(tab.color_at(canvas(), left, top))
}

pub fn seen_as(color: TestColor) -> Seen {
  TestColor { r, g, b, a } = color
  if a < 128 { return :floor }
  if r > 170 and g > 170 and b > 170 { return :white }
  if r > 150 and g > 130 and r > b + 60 { return :amber }
  if b > 170 and b > g { return :blue }
  if r < 15 and g < 15 { return :hole }
  if r > g { :wood } else if g > 170 { :rubber } else { :cloth }
}

// How many of 12 points, a unit apart from (x, y) eastward, have little or no amber on the cloth.
// That spans one dash and one gap. The table mustn't be turned.
pub fn bare_in_twelve(tab: BrowserTab, x: F64, y: F64) -> Int {
  scale = tab.bounding_box(canvas()).width / 1000.0
  List
    .filled_by(12, i => x + F64(i))
    .count(east => tab.color_at(canvas(), east * scale, y * scale).r < 60)
}

// Watches one point for a second, a frame at a time, for the white core of a rolling ball.
pub fn sees_ball_pass(tab: BrowserTab, x: F64, y: F64) -> Bool {
  for _ in 0..60 {
    if look_at(tab, x, y) == :white { return true }
    wait(16ms)
  }

  false
}

pub fn solve(tab: BrowserTab, level: Level) { drag_pegs(tab, level, level.answer()) }

// Drags each peg of a level that hasn't been touched to its bend. The pegs go half of the way at a
// time, since one that ran far ahead could push the cushion against an obstacle.
pub fn drag_pegs(tab: BrowserTab, level: Level, bends: [Int]) {
  for half in 0..2 {
    for peg in level.pegs() {
      (knot, bend) = (level.knots[peg], bends[peg])
      (from, to) = (knot.handle(bend * half / 2), knot.handle(bend * (half + 1) / 2))
      grab(tab, from.x, from.y)
      move_to(tab, to.x, to.y)
      tab.pointer_up()
    }
  }
}

pub fn rename(tab: BrowserTab, from: Str, to: Str) {
  tab.click("My tables")
  tab.click("Rename {from}")
  tab.type("Name", to)
  tab.press("enter")
  tab.click("Back to the table")
}

// Each name in My tables, and then what's said under it.
pub fn my_tables(tab: BrowserTab) -> List<Text> {
  tab.click("My tables")
  rows = tab.texts(css(".my-tables .open > *"))
  tab.click("Back to the table")
  rows
}

// Each key that starts with this, and its text.
pub fn saved_under(tab: BrowserTab, prefix: Str) -> Map<Text, Text?> {
  names = tab.stored_keys(:local).filter(name => name.starts_with(prefix))
  Map.of(names, name => (copy name, tab.stored(:local, name)))
}

pub fn title(tab: BrowserTab) -> Text { tab.texts(css(".briefing h2")).join("") }

// Types numbers into the selected piece's fields.
pub fn enter(tab: BrowserTab, numbers: [(Str, Int)]) {
  for (field, number) in numbers {
    tab.type(field, "{number}")
    tab.press("enter")
  }
}

pub fn place_shown(tab: BrowserTab) -> Text { "{tab.value("X")}, {tab.value("Y")}" }
pub fn refusal_shown(tab: BrowserTab) -> Text { tab.texts(css(".refusal")).join("") }

// Opens the page on a table of the player's own, and starts to arrange it.
pub fn open_design(tab: BrowserTab, design: Design) -> BrowserTab {
  var saved = OlderTables { last_opened: "mine" }
  saved.tables["mine"] = :own(design)
  tab.store(:local, "tables", json.encode(saved))

  // A tab that has shown the page already would keep what it had open.
  tab.store(:session, "open", none)
  tab.visit("/")
  tab.click("Arrange")
  tab
}

// The link that Share shows, or else why it won't give one.
pub fn press_share(tab: BrowserTab) -> Text {
  tab.click("Share")
  answer = if tab.is_visible("Link") { tab.value("Link") } else { notice_shown(tab) }
  tab.click("Back to the table")
  answer
}

pub fn notice_shown(tab: BrowserTab) -> Text { tab.texts(css(".notice p")).join("") }
