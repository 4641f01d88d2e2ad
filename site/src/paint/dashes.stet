// Where the dashes go on the path of a shot that misses.
import ../rules/geometry { Point }
import ../rules/shot { Leg, Shot }

pub const dash_width = 1.5
const dash_length = 6.0

// From the start of one dash to the start of the next.
const spacing = 12.0

pub data Dash { from: Point, to: Point }

pub fn dashes_of(shot: Shot) -> List<Dash> {
  var placed = List<Dash>(), start = 0.0
  for leg in shot.legs {
    placed.append(dashes_along(leg, start))
    start -= leg.length
  }

  placed
}

// One dash starts at `start`, which is measured along the leg's line, and may be beyond its ends.
fn dashes_along(leg: Leg, start: F64) -> List<Dash> {
  var placed = List<Dash>(), from = start - (start / spacing).ceil() * spacing
  while from < leg.length {
    to = min(from + dash_length, leg.length)
    if to > 0.0 {
      placed.push(Dash { from: leg.ray.at(max(from, 0.0)), to: leg.ray.at(to) })
    }

    from += spacing
  }

  placed
}
