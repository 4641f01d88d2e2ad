// What the page tests do as a player would. Positions are in the room's units.
import test_tabs { BrowserTab, css, role }
import ../rules/level { Level }
import ./pixels { canvas, pixel }

pub fn move_to(tab: BrowserTab, x: F64, y: F64) {
  (left, top) = pixel(tab, x, y)
  tab.point_at(canvas(), left, top)
}

pub fn grab(tab: BrowserTab, x: F64, y: F64) {
  move_to(tab, x, y)
  tab.pointer_down()
}

// Drags the first level's peg, which starts at (500, 263), up by this much.
pub fn raise_first_peg(tab: BrowserTab, rise: F64) {
  grab(tab, 500, 263)
  move_to(tab, 500, 263.0 - rise)
  tab.pointer_up()
}

// Takes hold of First Bend's peg, wherever it is, and pulls it through these bends.
pub fn pull_through(tab: BrowserTab, bends: [Int]) {
  grab(tab, 500, F64(263 - (bend_of(tab, 1) else panic("there's a peg"))))
  for bend in bends { move_to(tab, 500, F64(263 - bend)) }
}

pub fn take_peg_to(tab: BrowserTab, bend: Int) {
  pull_through(tab, [bend])
  tab.pointer_up()
  expect bend_of(tab, 1) == bend
}

pub fn after_reset_and_my_win(tab: BrowserTab) -> Int? {
  for target in ["Reset", "My win"] { tab.click(target) }
  bend_of(tab, 1)
}

pub fn touch(tab: BrowserTab, x: F64, y: F64, finger: Int = 1) {
  (left, top) = pixel(tab, x, y)
  tab.finger_down(canvas(), left, top, finger: finger)
}

pub fn slide(tab: BrowserTab, x: F64, y: F64, finger: Int = 1) {
  (left, top) = pixel(tab, x, y)
  tab.finger_move(canvas(), left, top, finger: finger)
}

pub fn tab_to(tab: BrowserTab, target: Str, key: Str = "tab") {
  for _ in 0..45 {
    if tab.is_focused(target) { return }
    tab.press(key)
  }

  panic("Tab never gets there")
}

pub fn choose(tab: BrowserTab, target: Str, key: Str = "tab") {
  tab_to(tab, target, key: key)
  tab.press("enter")
}

pub fn bend_of(tab: BrowserTab, peg: Int) -> Int? {
  (try tab.attribute("Peg {peg}", "aria-valuenow")).to_int()
}

pub fn every_bend(tab: BrowserTab, pegs: Int) -> List<Int> {
  List.filled_by(pegs, i => bend_of(tab, i + 1) else panic("the table has that many pegs"))
}

pub fn lined_up(tab: BrowserTab) -> Text { tab.texts(css(".tally strong")).join("") }

pub fn solve(tab: BrowserTab, level: Level) { drag_pegs(tab, level, level.answer()) }

// Drags each peg of a level that hasn't been touched to its bend. The pegs go half of the way at a
// time, since one that ran far ahead could push the cushion against an obstacle.
pub fn drag_pegs(tab: BrowserTab, level: Level, bends: [Int]) {
  for half in 0..2 {
    for peg in level.pegs() {
      (knot, bend) = (level.knots[peg], bends[peg])
      (from, to) = (knot.handle(bend * half / 2), knot.handle(bend * (half + 1) / 2))
      grab(tab, from.x, from.y)
      move_to(tab, to.x, to.y)
      tab.pointer_up()
    }
  }
}

pub fn open_table(tab: BrowserTab, name: Str) {
  for target in ["My tables", "Open {name}"] { tab.click(target) }
}

pub fn delete(tab: BrowserTab, name: Str) {
  for target in ["My tables", "Delete {name}", "Delete", "Back to the table"] { tab.click(target) }
}

pub fn rename(tab: BrowserTab, from: Str, to: Str) {
  tab.click("My tables")
  tab.click("Rename {from}")
  tab.type("Name", to)
  tab.press("enter")
  tab.click("Back to the table")
}

// Each name in My tables, and then what's said under it.
pub fn my_tables(tab: BrowserTab) -> List<Text> {
  tab.click("My tables")
  rows = tab.texts(css(".my-tables .open > *"))
  tab.click("Back to the table")
  rows
}

pub fn table_names(tab: BrowserTab) -> List<Text> {
  my_tables(tab).chunks(2).map(row => copy row[0])
}

// Each key that starts with this, and its text.
pub fn saved_under(tab: BrowserTab, prefix: Str) -> Map<Text, Text?> {
  names = tab.stored_keys(:local).filter(name => name.starts_with(prefix))
  Map.of(names, name => (copy name, tab.stored(:local, name)))
}

pub fn title(tab: BrowserTab) -> Text { tab.texts(css(".briefing h2")).join("") }

pub fn add_piece(tab: BrowserTab, name: Str) {
  tab.click("Add")
  tab.click(role(:menuitem, name))
}

// Types numbers into the selected piece's fields.
pub fn enter(tab: BrowserTab, numbers: [(Str, Int)]) {
  for (field, number) in numbers {
    tab.type(field, "{number}")
    tab.press("enter")
  }
}

pub fn place_shown(tab: BrowserTab) -> Text { "{tab.value("X")}, {tab.value("Y")}" }
pub fn refusal_shown(tab: BrowserTab) -> Text { tab.texts(css(".refusal")).join("") }

// The link that Share shows, or else why it won't give one.
pub fn press_share(tab: BrowserTab) -> Text {
  tab.click("Share")
  answer = if tab.is_visible("Link") { tab.value("Link") } else { notice_shown(tab) }
  tab.click("Back to the table")
  answer
}

// Where a test's tab has to go to open a link.
pub fn path_of(address: Str) -> Text { "/#{address.cut('#').1 else panic("it's a link")}" }

pub fn notice_shown(tab: BrowserTab) -> Text { tab.texts(css(".notice p")).join("") }
