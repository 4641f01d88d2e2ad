// A set of shots that a level fixes.
import ./geometry { Point, Ray, heading }
import ./shot { Ball, Color }

// Angles are in degrees, clockwise from east.
pub type Aim =
  | spreading(cue: Point, first: F64, last: F64)
  | parallel(first_cue: Point, last_cue: Point, angle: F64)
  | converging(target: Point, range: F64, first: F64, last: F64)

pub data Fan { color: Color = :amber, count: Size, aim: Aim } where count >= 2

pub fn Fan.balls(self) -> List<Ball> {
  claim result.size == @count and every ball in result { ball.color == @color }

  List.filled_by(@count, i => Ball { color: @color, ray: @aim.ray(F64(i) / F64(@count - 1)) })
}

// The ray that's `share` of the way from the first to the last.
fn Aim.ray(self, share: F64) -> Ray {
  match self {
    :spreading(cue, first, last) => Ray { from: cue, direction: between(first, last, share) }
    :parallel(first_cue, last_cue, angle) => Ray {
      from: first_cue.mix(last_cue, share),
      direction: heading(angle),
    }
    :converging(target, range, first, last) => {
      direction = between(first, last, share)
      Ray { from: target - direction * range, direction }
    }
  }
}

fn between(first: F64, last: F64, share: F64) -> Point { heading(first + (last - first) * share) }
