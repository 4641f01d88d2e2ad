// Levels, boards and measures for the tests to share.
import ./arrangement { Arrangement }
import ./board { Board }
import ./conic { Conic }
import ./fan { Fan }
import ./geometry { Disc, Point, disc, distance_to_segment, point }
import ./level { Knot, Level }
import ./piece { Kind, Piece }
import ./shot { Pocket }

// A square table of 400, whose top edge has one peg in the middle.
pub fn square(posts: List<Disc> = [], pillars: List<Disc> = []) -> Level {
  corners = [point(400, 0), point(400, 400), point(0, 400), point(0, 0)]
  peg = Knot { home: point(200, 0), outward: point(0, -1), low: -350, high: 200 }
  Level {
    name: "Square",
    brief: "",
    discovery: "",
    knots: [peg] + corners.map(home => Knot { home, is_corner: true }),
    fans: [Fan { count: 3, aim: :parallel(point(100, 200), point(300, 200), -90) }],
    pockets: [Pocket { color: :amber, disc: disc(200, 300, 20) }],
    posts,
    pillars,
  }
}

// The same table, with three pegs along the top and one in the middle of the bottom.
pub fn two_stretches() -> Level {
  top = Knot { home: point(200, 0), outward: point(0, -1), low: -100, high: 100 }
  knots: List<Knot> = [
    Knot { ..top, home: point(0, 0), is_corner: true },
    top,
    Knot { ..top, home: point(400, 0), is_corner: true },
    Knot { home: point(400, 400), is_corner: true },
    Knot { ..top, home: point(200, 400), outward: point(0, 1) },
    Knot { home: point(0, 400), is_corner: true },
  ]
  Level { ..square(), knots }
}

// The positions are those that the pegs' sliders report, from Peg 1 on.
pub fn shape_with_pegs(level: Level, positions: [Int]) -> List<Int> {
  var bends = level.unbent()
  for i, peg in level.pegs() { bends[peg] = positions[i] }
  bends
}

pub fn with_pegs(level: Level, positions: [Int]) -> Board {
  Board.shaped(level, shape_with_pegs(level, positions)) else panic("the level allows this shape")
}

pub fn solved(level: Level) -> Board {
  Board.shaped(level, level.answer()) else panic("the answer is allowed")
}

// It measures the line that's painted.
pub fn distance_to_curve(spot: Point, curve: Conic) -> F64 {
  var nearest = F64.infinity()
  line = curve.line(1.0)
  for i in 1..line.size {
    nearest = min(nearest, distance_to_segment(spot, line[i - 1], line[i]))
  }

  nearest
}

pub fn placed(kind: Kind, x: Int, y: Int, size: Int) -> Piece { Piece { kind, x, y, size } }

// First Bend's pieces, moved down to y = 560.
pub fn low_road() -> Arrangement {
  fan = placed(:fan(:amber, :spreading(-95, -45)), 370, 560, 7)
  Arrangement { bounces: 1, pieces: [fan, placed(:pocket(:amber), 630, 560, 28)] }
}

// A shape for First Bend's cushion.
pub fn peg_at(bend: Int) -> List<Int> { [0, bend, 0, 0, 0] }
