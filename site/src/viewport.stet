// How the room fits on the canvas. On a canvas that's taller than it's wide, as on a phone, the
// room is turned a quarter turn clockwise.
import ./rules/geometry { Point, point }
import ./rules/level { room_height, room_width }

// The canvas's size in CSS pixels. The style sheet gives it the room's proportions.
pub data Viewport { width: F64 = room_width, height: F64 = room_height }

pub fn Viewport.is_turned(self) -> Bool { @height > @width }

// How many pixels one of the room's units takes.
pub fn Viewport.scale(self) -> F64 { max(@width, @height) / room_width }

pub fn Viewport.to_room(self, x: F64, y: F64) -> Point {
  unturned = if @is_turned() { point(y, @width - x) } else { point(x, y) }
  unturned / @scale()
}

pub fn Viewport.direction_in_room(self, on_screen: Point) -> Point {
  if @is_turned() { point(on_screen.y, -on_screen.x) } else { on_screen }
}

expect Viewport { width: 500, height: 350 }.to_room(50, 100) == point(100, 200)
expect Viewport { width: 350, height: 500 }.to_room(50, 100) == point(200, 600)
