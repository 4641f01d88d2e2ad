// The corner rule: a ball whose bounce would take it off the cloth stops there.
//
// A bounce is on the cushion only to within rounding, so in a corner it may be past the other side.
// The search for the next cushion therefore starts just short of the bounce, back the way that the
// ball came, where that side is still ahead. But if the ball came along the cushion, or has already
// bounced in that corner, that spot may be off the cloth too. So every rebound is checked.
//
// Rounding is about 1e-13 of a unit in this room, and each number below has to be well above that.
import ./curve { Curve }
import ./geometry { Point, Ray, point }
import ./outline { Outline }

// The next search starts this far through a run. What's left is at most about a millionth of a
// unit, so the search finds the cushion that the ball itself would meet.
pub const share_of_run = 1.0 - 1e-9

// A rebound that runs along the cushion may be outside it by rounding alone, so it will do if a ray
// that starts this much further on, or this much to one side of that, is on the cloth.
const sidestep = 1e-8

// That ray may meet the cushion this much sooner than the rebound does, and a rebound that's
// shorter than this needs none. Deep in a sharp corner there's no room for a ray beside it, and a
// hundredth of a unit is too little to see.
const unchecked_length = 0.01

// Where the next search starts, given where this run's did.
pub fn next_search_start(start: Point, direction: Point, length: F64) -> Point {
  start + direction * (length * share_of_run)
}

// Whether a rebound from there is on the cloth all the way to its next cushion.
pub fn stays_on_cloth(outline: Outline, rebound: Ray) -> Bool {
  claim if result and outline.contact(rebound) returns found { found is not none }

  if starts_on_cloth(outline, rebound) { return true }
  found = outline.contact(rebound) else return false
  if found.travel < unchecked_length { return true }
  right = point(-rebound.direction.y, rebound.direction.x)
  [-1.0, 0.0, 1.0].any(side => {
    beside = Ray { ..rebound, from: rebound.at(sidestep) + right * (side * sidestep) }
    starts_on_cloth(outline, beside)
      and outline.contact(beside) is some(next)
      and next.travel > found.travel - unchecked_length
  })
}

// Such a ray leaves the table once more than it comes on. This counts the very crossings that
// `Outline.contact` chooses from, so the two agree even where rounding decides.
fn starts_on_cloth(outline: Outline, ray: Ray) -> Bool {
  exits = outline.curves.sum(curve => count_ahead(curve, curve.exits(ray), ray))
  entries = outline.curves.sum(curve => count_ahead(curve, curve.entries(ray), ray))
  exits > entries
}

fn count_ahead(curve: Curve, crossings: [F64], ray: Ray) -> Int {
  crossings.count(t => ray.travel_to(curve.at(t)) > 0.0)
}
