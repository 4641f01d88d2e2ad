// The first levels, in which every ball banks once.
import ../rules/fan { Fan }
import ../rules/geometry { disc, point }
import ../rules/level { Level }
import ./kit { corner, east, end_peg, north, peg, pocket, west }

pub const first_bend = Level {
  name: "First Bend",
  brief: "A straight cushion scatters the shots. Drag the brass peg outward until they all bank into the pocket.",
  discovery: "You've drawn a piece of an ellipse. It has two special points, its foci, and sends every shot from one to the other.",
  knots: [
    corner(170, 290),
    peg(500, 290, north, (60, 230), answer: 152),
    corner(830, 290),
    corner(830, 610),
    corner(170, 610),
  ],
  fans: [Fan { count: 7, aim: :spreading(point(370, 480), -95, -45) }],
  pockets: [pocket(630, 480, 28)],
}

pub const off_center = Level {
  name: "Off Center",
  brief: "The middle peg gathers the shots, and the end pegs steer them. Find where the paths cross, and walk that spot into the pocket.",
  discovery: "Another ellipse, tilted this time. Every path from one focus to the other is the same length, so watch the balls arrive together.",
  knots: [
    corner(100, 400),
    end_peg(220, 220, north, (110, 130), answer: -19),
    peg(500, 220, north, (90, 150), answer: 107),
    end_peg(780, 220, north, (110, 130), answer: 53),
    corner(900, 400),
    corner(900, 630),
    corner(100, 630),
  ],
  fans: [Fan { count: 9, aim: :spreading(point(340, 550), -88, -50) }],
  pockets: [pocket(720, 440, 26)],
}

pub const the_gate = Level {
  name: "The Gate",
  brief: "A post stops any ball that touches it. Drag the wooden rail to slide the whole stretch, and find a curve that threads the gate.",
  discovery: "The same two foci have a whole family of ellipses, one inside another. The gate picked out a large one.",
  knots: [
    corner(90, 420),
    end_peg(200, 290, north, (70, 200), answer: 105),
    peg(490, 290, north, (50, 225), answer: 182),
    end_peg(780, 290, north, (70, 200), answer: 100),
    corner(910, 420),
    corner(910, 630),
    corner(90, 630),
  ],
  fans: [Fan { count: 9, aim: :spreading(point(240, 540), -78, -50) }],
  pockets: [pocket(740, 540, 26)],
  posts: [disc(585, 445, 20), disc(752, 385, 20)],
}

pub const sunbeams = Level {
  name: "Sunbeams",
  brief: "These shots run side by side, like light from the sun. Try drawing a curve freehand across the dotted tracks, and the pegs will jump to it.",
  discovery: "That's a parabola: an ellipse with one focus infinitely far away. A satellite dish gathers its signal in just this way.",
  knots: [
    corner(80, 70),
    end_peg(760, 70, east, (160, 120), answer: -86),
    peg(760, 350, east, (60, 175), answer: 66),
    end_peg(760, 630, east, (160, 120), answer: 14),
    corner(80, 630),
  ],
  fans: [Fan { count: 8, aim: :parallel(point(140, 112), point(140, 588), east) }],
  pockets: [pocket(640, 418, 22)],
}

pub const the_pillar = Level {
  name: "The Pillar",
  brief: "A stone pillar stands in the table's way. Raise an arch on each side of it, one for each cue.",
  discovery: "Two ellipses can share a focus. Some lasers are lit this way, with a lamp at each outer focus and a crystal in the middle.",
  knots: [
    end_peg(70, 330, north, (100, 170), answer: -20),
    peg(285, 330, north, (50, 240), answer: 83),
    end_peg(500, 330, north, (70, 170), answer: 33),
    peg(715, 330, north, (50, 240), answer: 71),
    end_peg(930, 330, north, (100, 170), answer: -37),
    corner(930, 630),
    corner(70, 630),
  ],
  fans: [
    Fan { count: 6, aim: :spreading(point(190, 470), -90, -50) },
    Fan { count: 6, aim: :spreading(point(810, 530), -122, -88) },
  ],
  pockets: [pocket(500, 550, 30)],
  pillars: [disc(500, 190, 46)],
}

pub const the_bulge = Level {
  name: "The Bulge",
  brief: "These shots are already closing in, and too fast. Try bending the cushion the other way.",
  discovery: "That's a hyperbola. Shots that are aimed at its hidden focus, behind the cushion, all leave for the other one.",
  knots: [
    corner(120, 170),
    corner(560, 55),
    end_peg(740, 130, east, (90, 150), answer: 29),
    peg(740, 350, east, (130, 110), answer: -37),
    end_peg(740, 570, east, (90, 150), answer: 29),
    corner(560, 645),
    corner(120, 530),
  ],
  fans: [Fan { count: 10, aim: :converging(point(820, 350), 340, -46, 46) }],
  pockets: [pocket(300, 350, 28)],
}

pub const whispering_gallery = Level {
  name: "Whispering Gallery",
  brief: "A wide fan needs a whole dome. Draw it in one sweep, and then go round the pegs with small moves.",
  discovery: "Under an elliptical dome, a whisper at one focus can be heard clearly at the other, right across the hall.",
  knots: [
    end_peg(200, 390, -165, (40, 150), answer: 85),
    peg(310, 245, -122, (40, 140), answer: 75),
    peg(500, 225, north, (40, 170), answer: 113),
    peg(690, 245, -58, (40, 140), answer: 75),
    end_peg(800, 390, -15, (40, 150), answer: 85),
    corner(840, 630),
    corner(160, 630),
  ],
  fans: [Fan { count: 15, aim: :spreading(point(321, 470), -128, -24) }],
  pockets: [pocket(679, 470, 30)],
}
