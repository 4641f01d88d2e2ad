// The last level, in which the whole edge bends.
import ../rules/fan { Fan }
import ../rules/geometry { point }
import ../rules/level { Level }
import ./kit { east, north, peg, pocket, south, west }

pub const full_circle = Level {
  name: "Full Circle",
  brief: "No corners are left, and the shots go every way. A round table won't do, but you know the shape by now.",
  discovery: "An elliptical table, drawn by hand. From this one spot, it's harder to miss than to score.",
  knots: [
    peg(240, 350, west, (30, 150), answer: 70),
    peg(316, 166, -155, (40, 110), answer: 49),
    peg(500, 90, north, (60, 45), answer: 23),
    peg(684, 166, -25, (40, 110), answer: 48),
    peg(760, 350, east, (30, 150), answer: 69),
    peg(684, 534, 25, (40, 110), answer: 48),
    peg(500, 610, south, (60, 45), answer: 23),
    peg(316, 534, 155, (40, 110), answer: 49),
  ],
  fans: [Fan { count: 24, aim: :spreading(point(330, 350), 12, 348) }],
  pockets: [pocket(670, 350, 30)],
}
