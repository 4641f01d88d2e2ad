// What a level fixes, and which shapes of cushion it allows. A shape is given by its bends: how far
// each knot has been slid outward along its track.
import ./fan { Fan }
import ./geometry { Disc, Point, Polygon, point }
import ./outline { Node, Outline }
import ./shot { Ball, Pocket, Table, ball_radius }

pub const room_width = 1000.0
pub const room_height = 700.0

// How far the rubber and the wood reach beyond the outline.
pub const rail_width = 36.0

// The cushion stays this far from whatever is on the cloth.
const clearance = 6.0

// A node of the cushion. One that can slide is a peg, and `answer` is its bend in one solution.
pub data Knot {
  home: Point,
  is_corner: Bool = false,
  outward: Point = point(0, 0),
  low: Int = 0,
  high: Int = 0,
  answer: Int = 0,
} where low <= 0 <= high

pub fn Knot.is_peg(self) -> Bool { @low < @high }
pub fn Knot.at(self, bend: Int) -> Point { @home + @outward * F64(bend) }

// A peg's handle sits on the wood behind the cushion, so that it hides no bounce.
pub fn Knot.handle(self, bend: Int) -> Point { @at(bend) + @outward * 27.0 }

// Posts stand on the cloth, and pillars stand on the floor outside the table.
pub data Level {
  name: Text,
  brief: Text,
  discovery: Text,
  bounces: u8 = 1,
  knots: List<Knot>,
  fans: List<Fan>,
  pockets: List<Pocket>,
  posts: List<Disc> = [],
  pillars: List<Disc> = [],
}

pub fn Level.balls(self) -> List<Ball> {
  claim result.size == @fans.sum(fan => fan.count)

  @fans.flat_map(fan => fan.balls())
}

pub fn Level.unbent(self) -> List<Int> { List.filled(@knots.size, 0) }
pub fn Level.answer(self) -> List<Int> { @knots.map(knot => knot.answer) }

// The positions of the knots that are pegs.
pub fn Level.pegs(self) -> List<Int> {
  List.filled_by(@knots.size, i => i).filter(i => @knots[i].is_peg())
}

// Whether the cushion from this knot to the next can curve.
pub fn Level.is_flexible(self, knot: Int) -> Bool {
  not (@knots[knot].is_corner and @knots[(knot + 1) % @knots.size].is_corner)
}

pub fn Level.outline(self, bends: [Int]) -> Outline {
  Outline.through(List.filled_by(@knots.size, i => Node {
    at: @knots[i].at(bends[i]),
    is_corner: @knots[i].is_corner,
  }))
}

pub fn Level.table(self, bends: [Int]) -> Table {
  claim identical(result.pockets, @pockets) and identical(result.posts, @posts)

  Table { outline: @outline(bends), pockets: copy @pockets, posts: copy @posts }
}

pub fn Level.allows(self, bends: [Int]) -> Bool {
  @is_on_tracks(bends) and @obstruction(bends) is none
}

pub fn Level.is_on_tracks(self, bends: [Int]) -> Bool {
  if bends.size != @knots.size { return false }
  for i, knot in @knots {
    if not (knot.low <= bends[i] <= knot.high) { return false }
  }

  true
}

// Something that a cushion of this shape would touch, or would leave on its wrong side.
pub fn Level.obstruction(self, bends: [Int]) -> Disc? {
  claim if result is none { @has_room_in(@outline(bends).polygon()) }

  @obstruction_at(@outline(bends).polygon())
}

pub fn Level.obstruction_at(self, edge: Polygon) -> Disc? {
  cues = @balls().map(ball => Disc { center: ball.ray.from, radius: ball_radius })
  for thing in @posts + @pockets.map(pocket => pocket.disc) + cues {
    if edge.depth(thing.center) < thing.radius + clearance { return thing }
  }

  @pillars.first_where(pillar => -edge.depth(pillar.center) < pillar.radius + rail_width)
}

// Every post, pocket and cue is well inside the edge, and every pillar is beyond the rail.
spec fn Level.has_room_in(self, edge: Polygon) -> Bool {
  not @posts.any(post => is_crowded(edge, post.center, post.radius))
    and not @pockets.any(pocket => is_crowded(edge, pocket.disc.center, pocket.disc.radius))
    and not @balls().any(ball => is_crowded(edge, ball.ray.from, ball_radius))
    and not @pillars.any(pillar => -edge.depth(pillar.center) < pillar.radius + rail_width)
}

spec fn is_crowded(edge: Polygon, center: Point, radius: F64) -> Bool {
  edge.depth(center) < radius + clearance
}
