// Levels in which every ball has to bank twice.
import ../rules/fan { Fan }
import ../rules/geometry { disc, point }
import ../rules/level { Level }
import ./kit { corner, east, end_peg, north, peg, pocket, west }

pub const off_the_rail = Level {
  name: "Off the Rail",
  brief: "One bounce is no longer enough. Send the shots across to the straight rail, and let that pot them.",
  discovery: "A straight rail is a mirror. You've aimed every shot at the pocket's reflection, out beyond the table's edge.",
  bounces: 2,
  knots: [
    corner(90, 400),
    end_peg(190, 220, north, (110, 140), answer: 47),
    peg(480, 220, north, (90, 150), answer: 102),
    end_peg(770, 220, north, (110, 140), answer: 4),
    corner(910, 400),
    corner(910, 600),
    corner(90, 600),
  ],
  fans: [Fan { count: 8, aim: :spreading(point(240, 480), -82, -46) }],
  pockets: [pocket(750, 500, 30)],
  posts: [disc(715, 420, 18)],
}

pub const periscope = Level {
  name: "Periscope",
  brief: "Pass the shots over the wall. Get them all across to the far cushion first, and then gather them.",
  discovery: "One curve carries the fan across, and the other gathers it again. Each can make up for the other's faults.",
  bounces: 2,
  knots: [
    corner(70, 400),
    peg(235, 235, -135, (50, 110), answer: 30),
    end_peg(400, 70, west, (80, 110), answer: -51),
    end_peg(600, 70, east, (80, 110), answer: 85),
    peg(765, 235, -45, (50, 110), answer: 84),
    corner(930, 400),
    corner(930, 640),
    corner(570, 640),
    corner(570, 420),
    corner(430, 420),
    corner(430, 640),
    corner(70, 640),
  ],
  fans: [Fan { count: 8, aim: :spreading(point(220, 560), -112, -80) }],
  pockets: [pocket(740, 540, 26)],
}

pub const telescope = Level {
  name: "Telescope",
  brief: "Use the big cushion to throw every shot onto the small one, and the small one to find the pocket.",
  discovery: "A big mirror gathers, and a small one folds the light back. Hubble and most other great telescopes are laid out like this.",
  bounces: 2,
  knots: [
    corner(70, 60),
    corner(800, 60),
    peg(800, 350, east, (40, 150), answer: 58),
    corner(800, 640),
    corner(70, 640),
    corner(70, 470),
    end_peg(520, 470, west, (100, 100), answer: -4),
    peg(520, 350, west, (100, 100), answer: -38),
    end_peg(520, 230, west, (100, 100), answer: -4),
    corner(70, 230),
  ],
  fans: [
    Fan { count: 5, aim: :parallel(point(120, 90), point(120, 200), east) },
    Fan { count: 5, aim: :parallel(point(120, 500), point(120, 610), east) },
  ],
  pockets: [pocket(730, 350, 28)],
}
