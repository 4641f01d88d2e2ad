// Levels with a pocket for each of two colors.
import ../rules/fan { Fan }
import ../rules/geometry { disc, point }
import ../rules/level { Level }
import ./kit { corner, east, end_peg, north, peg, pocket, south, west }

pub const crossfire = Level {
  name: "Crossfire",
  brief: "Each color has its own pocket, and balls pass straight through one another. Mind the post: a narrower table may help.",
  discovery: "Two ellipses on one table, and neither knows that the other is there. Beams of light cross just as freely.",
  knots: [
    end_peg(790, 70, east, (140, 100), answer: -54),
    peg(790, 350, east, (50, 150), answer: 46),
    end_peg(790, 630, east, (140, 100), answer: -25),
    end_peg(210, 630, west, (140, 100), answer: -25),
    peg(210, 350, west, (50, 150), answer: 46),
    end_peg(210, 70, west, (140, 100), answer: -54),
  ],
  fans: [
    Fan { count: 7, aim: :spreading(point(400, 200), 5, 32) },
    Fan { color: :blue, count: 7, aim: :spreading(point(600, 200), 148, 175) },
  ],
  pockets: [pocket(420, 540, 27), pocket(580, 540, 27, color: :blue)],
  posts: [disc(500, 335, 18)],
}

pub const looking_glass = Level {
  name: "Looking Glass",
  brief: "Both colors share one cushion. Its distance sets how far apart they land.",
  discovery: "You've made a picture of the two cues, with left and right swapped. A shaving mirror does the same to a distant window.",
  knots: [
    corner(90, 420),
    end_peg(190, 230, north, (70, 120), answer: 38),
    peg(500, 230, north, (60, 175), answer: 151),
    end_peg(810, 230, north, (70, 120), answer: 48),
    corner(910, 420),
    corner(910, 640),
    corner(90, 640),
  ],
  fans: [
    Fan { count: 7, aim: :spreading(point(290, 460), -80, -44) },
    Fan { color: :blue, count: 7, aim: :spreading(point(420, 520), -100, -60) },
  ],
  pockets: [pocket(720, 450, 28), pocket(595, 515, 28, color: :blue)],
}

pub const cats_cradle = Level {
  name: "Cat's Cradle",
  brief: "Each color needs both cushions, in opposite orders. The level is its own mirror image, so try keeping the table that way.",
  discovery: "Two mirrors, shared by two beams going opposite ways. Lasers fold their light back and forth like this.",
  bounces: 2,
  knots: [
    corner(80, 190),
    peg(500, 190, north, (30, 140), answer: 92),
    end_peg(920, 190, north, (110, 100), answer: -51),
    end_peg(920, 510, south, (110, 100), answer: -51),
    peg(500, 510, south, (30, 140), answer: 92),
    corner(80, 510),
  ],
  fans: [
    Fan { count: 6, aim: :spreading(point(200, 475), -101, -83) },
    Fan { color: :blue, count: 6, aim: :spreading(point(200, 225), 83, 101) },
  ],
  pockets: [pocket(700, 245, 28), pocket(700, 455, 28, color: :blue)],
}
