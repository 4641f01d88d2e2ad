// Short ways to write a level's parts. Knots are listed clockwise, in a room of 1000 by 700.
import ../rules/geometry { disc, heading, point }
import ../rules/level { Knot }
import ../rules/shot { Color, Pocket }

pub const north = -90.0
pub const east = 0.0
pub const south = 90.0
pub const west = 180.0

pub fn corner(x: F64, y: F64) -> Knot { Knot { home: point(x, y), is_corner: true } }

// A peg in the middle of a stretch. `track` is how far it slides inward and outward.
pub fn peg(x: F64, y: F64, outward: F64, track: (Size, Size), answer: Int) -> Knot {
  Knot { home: point(x, y), outward: heading(outward), low: -track.0, high: track.1, answer }
}

// A peg at the end of a stretch, where the cushion turns a corner.
pub fn end_peg(x: F64, y: F64, outward: F64, track: (Size, Size), answer: Int) -> Knot {
  Knot { ..peg(x, y, outward, track, answer), is_corner: true }
}

pub fn pocket(x: F64, y: F64, radius: F64, color: Color = :amber) -> Pocket {
  Pocket { color, disc: disc(x, y, radius) }
}
