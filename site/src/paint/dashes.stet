// Where the dashes go on the path of a shot that misses.
import ../rules/geometry { Point, distance_to_segment }
import ../rules/shot { Leg, Shot }

pub const dash_width = 1.5
const dash_length = 6.0

// From the start of one dash to the start of the next.
const spacing = 12.0

pub data Dash { from: Point, to: Point }

fn Dash.lies_on(self, leg: Leg) -> Bool {
  [@from, @to].all(end => distance_to_segment(end, leg.ray.from, leg.end()) < dash_width + 1.0)
}

pub fn dashes_of(shot: Shot) -> List<Dash> {
  var placed = List<Dash>(), start = 0.0
  for i, leg in shot.legs {
    // A ball that turns back retraces its dashes. If they carried on, they could fill its own gaps.
    turns_back = i > 0 and leg.ray.direction.dot(shot.legs[i - 1].ray.direction) < 0.0
    if turns_back { start = -(start + dash_length) }

    // It may still be out of step with an older leg, whose dashes then serve for both.
    older = shot.legs[..max(i - 1, 0)]
    placed.append(dashes_along(leg, start).filter(dash => not older.any(it => dash.lies_on(it))))
    start -= leg.length
  }

  placed
}

// One dash starts at `start`, which is measured along the leg's line, and may be beyond its ends.
fn dashes_along(leg: Leg, start: F64) -> List<Dash> {
  var placed = List<Dash>(), from = start - (start / spacing).ceil() * spacing
  while from < leg.length {
    to = min(from + dash_length, leg.length)
    if to > 0.0 {
      placed.push(Dash { from: leg.ray.at(max(from, 0.0)), to: leg.ray.at(to) })
    }

    from += spacing
  }

  placed
}
