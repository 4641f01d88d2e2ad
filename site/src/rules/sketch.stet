// Turns a line that's drawn freehand into a shape: each peg goes to where the line met its track.
import ./geometry { Point, Ray, distance }
import ./level { Knot, Level }

// Anything smaller is a click that slipped.
const shortest_line = 40.0

// A line meets a track if it passes this far beyond its end, or stops this far short of it.
const leeway = 35.0

pub fn sketched_bends(level: Level, before: [Int], line: [Point]) -> List<Int> {
  var bends: List<Int> = before
  if line.all(spot => distance(spot, line[0]) < shortest_line) { return bends }
  for peg in level.pegs() {
    if meeting(level.knots[peg], line) is some(bend) { bends[peg] = bend.round().to_int_clamped() }
  }

  bends
}

// The latest crossing counts, so that a line can be gone over again. Failing that, an end will do.
fn meeting(knot: Knot, line: [Point]) -> F64? {
  track = Ray { from: knot.home, direction: knot.outward }
  var spots = [line[0], line[line.size - 1]].filter(end => track.side_of(end).abs() < leeway)
  for i in 1..line.size {
    (before, after) = (track.side_of(line[i - 1]), track.side_of(line[i]))
    if (before > 0.0) != (after > 0.0) {
      spots.push(line[i - 1].mix(line[i], before / (before - after)))
    }
  }

  bends = spots.map(spot => track.travel_to(spot))
  bends.last_where(bend => F64(knot.low) - leeway < bend < F64(knot.high) + leeway)
}
