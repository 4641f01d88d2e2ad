// One thing that a player can put on a table, in whole units and degrees, so that it's saved and
// shared exactly.
import json { Json }
import ./fan { Aim, Fan }
import ./geometry { Disc, Point, point }
import ./shot { Color, Pocket, ball_radius }

// A fan's Aim, without its place. A parallel fan's cues run this far east and south of its first.
pub type Spread =
  | spreading(first: i32, last: i32)
  | parallel(east: i32, south: i32, angle: i32)
  | converging(range: i32, first: i32, last: i32)

pub Spread is Json

pub type Kind = fan(Color, Spread) | pocket(Color) | post | pillar
pub Kind is Json

// A fan's size is its number of balls, and it stands at its first cue, or at the point that it
// converges on. Any other piece's size is its radius.
pub data Piece { kind: Kind, x: Int, y: Int, size: Int }
pub Piece is Json

// The smallest and the largest.
pub table sizes(kind: Kind) -> (Int, Int) {
  :fan(_, _)       => (2, 24)
  :pocket(_)       => (18, 40)
  :post or :pillar => (10, 60)
}

pub fn Piece.has_allowed_size(self) -> Bool { sizes(@kind).0 <= @size <= sizes(@kind).1 }

pub fn Piece.place(self) -> Point { point(F64(@x), F64(@y)) }
pub fn Piece.disc(self) -> Disc { Disc { center: @place(), radius: F64(@size) } }

pub fn Piece.pocket(self) -> Pocket? {
  :pocket(color) = @kind else return none
  Pocket { color, disc: @disc() }
}

pub fn Piece.fan(self) -> Fan? {
  :fan(color, spread) = @kind else return none
  aim: Aim = match spread {
    :spreading(first, last) => :spreading(@place(), F64(first), F64(last))
    :parallel(east, south, angle) =>
      :parallel(@place(), @place() + point(F64(east), F64(south)), F64(angle))
    :converging(range, first, last) => :converging(@place(), F64(range), F64(first), F64(last))
  }

  Fan { color, count: @size, aim }
}

// The room that it takes up. A fan counts as its cue balls.
pub fn Piece.bodies(self) -> List<Disc> {
  if @kind is :fan(_, :spreading(_, _)) { return [Disc { center: @place(), radius: ball_radius }] }
  shots = @fan() else return [@disc()]
  shots.balls().map(ball => Disc { center: ball.ray.from, radius: ball_radius })
}

// The numbers that can be typed. A fan's aim is its middle direction, and setting that turns it.
pub type Field = x | y | size | aim | first | last

// It's none if this kind of piece has no such number.
pub fn Piece.get(self, field: Field) -> Int? {
  match (field, @kind) {
    (:x, _) => @x
    (:y, _) => @y
    (:size, _) => @size
    (:aim, :fan(_, spread)) => spread.aim()
    (:first, :fan(_, :spreading(first, _))) => Int(first)
    (:last, :fan(_, :spreading(_, last))) => Int(last)
    else => none
  }
}

pub fn Piece.set(edit self, field: Field, number: i32) {
  match (field, copy @kind) {
    (:x, _) => @x = number
    (:y, _) => @y = number
    (:size, _) => @size = number
    (:aim, :fan(color, spread)) => @kind = :fan(color, spread.turned(Int(number) - spread.aim()))
    (:first, :fan(color, :spreading(_, last))) => @kind = :fan(color, :spreading(number, last))
    (:last, :fan(color, :spreading(first, _))) => @kind = :fan(color, :spreading(first, number))
    else => panic("only a number that the piece has is set")
  }
}

pub fn Piece.color(self) -> Color? {
  if @kind is :fan(color, _) | :pocket(color) { color } else { none }
}

pub fn Piece.recolor(edit self, color: Color) {
  match copy @kind {
    :fan(_, spread) => @kind = :fan(color, spread)
    :pocket(_) => @kind = :pocket(color)
    :post | :pillar => panic("only a fan or a pocket has a color")
  }
}

// What no change alters about a parallel or a converging fan.
pub type FixedShape = row(east: i32, south: i32) | arc(range: i32, degrees: Int)

pub fn Piece.fixed_shape(self) -> FixedShape? {
  match @kind {
    :fan(_, :parallel(east, south, _)) => :row(east, south)
    :fan(_, :converging(range, first, last)) => :arc(range, Int(last) - first)
    else => none
  }
}

fn Spread.aim(self) -> Int {
  match self {
    :spreading(first, last) | :converging(_, first, last) => (Int(first) + last).floor_div(2)
    :parallel(_, _, angle) => angle
  }
}

pub data TurnedTooFar {}

fn Spread.turned(self, degrees: Int) -> Spread {
  match self {
    :spreading(first, last) => :spreading(turn(first, degrees), turn(last, degrees))
    :parallel(east, south, angle) => :parallel(east, south, turn(angle, degrees))
    :converging(range, first, last) => :converging(range, turn(first, degrees), turn(last, degrees))
  }
}

fn turn(angle: i32, degrees: Int) -> i32 { i32.of(degrees + angle) else fail TurnedTooFar {} }

pub fn Piece.of_disc(take kind: Kind, disc: Disc) -> Piece {
  Piece { kind, x: whole(disc.center.x), y: whole(disc.center.y), size: whole(disc.radius) }
}

pub fn Piece.of_fan(shots: Fan) -> Piece {
  (place, spread) = match shots.aim {
    :spreading(cue, first, last) => (cue, Spread.spreading(whole(first), whole(last)))
    :parallel(from, to, angle) =>
      (from, Spread.parallel(whole(to.x - from.x), whole(to.y - from.y), whole(angle)))
    :converging(target, range, first, last) =>
      (target, Spread.converging(whole(range), whole(first), whole(last)))
  }

  Piece { kind: :fan(shots.color, spread), x: whole(place.x), y: whole(place.y), size: shots.count }
}

fn whole(number: F64) -> i32 {
  i32(number.to_int() else panic("a level's numbers are whole"))
}
