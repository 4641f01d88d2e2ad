// How far a drag pulls what it holds, whether that's the cushion or a piece.
import ./geometry { Point }

// A fine drag moves it this share of the pointer's distance.
const fine_gain = 0.25

pub fn pull_between(from: Point, to: Point, is_fine: Bool) -> Point {
  (to - from) * (if is_fine { fine_gain } else { 1.0 })
}
