// Reads the canvas back. Positions are in the room's units.
import test_tabs { BrowserTab, TestColor, css, wait }
import ../rules/geometry { Point }
import ../rules/shot { Color }

pub fn canvas() -> Text { css("canvas") }

// Where a point of the room is on the canvas, which a phone shows turned clockwise.
pub fn pixel(tab: BrowserTab, x: F64, y: F64) -> (F64, F64) {
  box = tab.bounding_box(canvas())
  if box.width > box.height {
    (x * box.width / 1000.0, y * box.height / 700.0)
  } else {
    ((700.0 - y) * box.width / 700.0, x * box.height / 1000.0)
  }
}

// The table mustn't be turned.
pub fn colors_at(tab: BrowserTab, spots: [Point]) -> List<TestColor> {
  scale = tab.bounding_box(canvas()).width / 1000.0
  spots.map(spot => tab.color_at(canvas(), spot.x * scale, spot.y * scale))
}

pub type Seen = floor | cloth | rubber | wood | hole | amber | blue | white

pub table paint_of(color: Color) -> Seen {
  :amber => :amber
  :blue  => :blue
}

// What the canvas shows at a point, going by its color.
pub fn look_at(tab: BrowserTab, x: F64, y: F64) -> Seen {
  (left, top) = pixel(tab, x, y)
  seen_as(tab.color_at(canvas(), left, top))
}

pub fn seen_as(color: TestColor) -> Seen {
  TestColor { r, g, b, a } = color
  if a < 128 { return :floor }
  if r > 170 and g > 170 and b > 170 { return :white }
  if r > 150 and g > 130 and r > b + 60 { return :amber }
  if b > 170 and b > g { return :blue }
  if r < 15 and g < 15 { return :hole }
  if r > g { :wood } else if g > 170 { :rubber } else { :cloth }
}

// How many of 12 points, a unit apart from (x, y) eastward, have little or no amber on the cloth.
// That spans one dash and one gap. The table mustn't be turned.
pub fn bare_in_twelve(tab: BrowserTab, x: F64, y: F64) -> Int {
  scale = tab.bounding_box(canvas()).width / 1000.0
  List
    .filled_by(12, i => x + F64(i))
    .count(east => tab.color_at(canvas(), east * scale, y * scale).r < 60)
}

// Watches one point for a second, a frame at a time, for the white core of a rolling ball.
pub fn sees_ball_pass(tab: BrowserTab, x: F64, y: F64) -> Bool {
  for _ in 0..60 {
    if look_at(tab, x, y) == :white { return true }
    wait(16ms)
  }

  false
}
