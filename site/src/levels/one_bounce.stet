// The first levels, in which one fan banks once.
import ../rules/fan { Fan }
import ../rules/geometry { point }
import ../rules/level { Level }
import ./kit { corner, north, peg, pocket }

pub const first_bend = Level {
  name: "First Bend",
  brief: "A straight cushion scatters the shots. Drag the brass peg up until they all bank into the pocket.",
  discovery: "You've drawn a piece of an ellipse. It has two special points, its foci, and sends every shot from one to the other.",
  knots: [
    corner(170, 290),
    peg(500, 290, north, (60, 230), answer: 152),
    corner(830, 290),
    corner(830, 610),
    corner(170, 610),
  ],
  fans: [Fan { count: 7, aim: :spreading(point(370, 480), -95, -45) }],
  pockets: [pocket(630, 480, 28)],
}
