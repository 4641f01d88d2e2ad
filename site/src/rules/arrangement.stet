// What a player chooses for a table of their own, and the rules that it has to keep.
import json { Json }
import ./board { Board }
import ./geometry { Disc }
import ./level { Level, room_height, room_width }
import ./piece { Kind, Piece }
import ./shot { Color }

pub data Arrangement { bounces: Int, pieces: List<Piece> }
pub Arrangement is Json

pub type Refusal =
  | bounces
  | no_fan
  | too_many(Kind)
  | wrong_size(Kind)
  | out_of_room(Kind)
  | overlap(Kind, Kind)
  | cushion
  | unbent_cushion
  | no_space(Kind)
  | not_whole
  | too_large

pub fn Arrangement.of(level: Level) -> Arrangement {
  pieces = level.fans.map(fan => Piece.of_fan(fan))
    + level.pockets.map(pocket => Piece.of_disc(:pocket(pocket.color), pocket.disc))
    + level.posts.map(post => Piece.of_disc(:post, post))
    + level.pillars.map(pillar => Piece.of_disc(:pillar, pillar))
  Arrangement { bounces: level.bounces, pieces }
}

// The level, with these pieces in place of its own.
pub fn Arrangement.put_on(self, level: Level) -> Level {
  Level {
    ..copy level,
    bounces: u8(@bounces),
    fans: @pieces.filter_map(piece => piece.fan()),
    pockets: @pieces.filter_map(piece => piece.pocket()),
    posts: @pieces.filter(piece => piece.kind is :post).map(piece => piece.disc()),
    pillars: @pieces.filter(piece => piece.kind is :pillar).map(piece => piece.disc()),
  }
}

pub spec fn Arrangement.keeps_limits(self) -> Bool {
  1 <= @bounces <= 3
    and 1 <= @pieces.count(piece => piece.kind is :fan(_, _)) <= 4
    and @pieces.count(piece => piece.kind is :pocket(:amber)) <= 1
    and @pieces.count(piece => piece.kind is :pocket(:blue)) <= 1
    and @pieces.count(piece => piece.kind is :post) <= 6
    and @pieces.count(piece => piece.kind is :pillar) <= 2
    and every piece in @pieces {
      match piece.kind {
        :fan(_, _) => 2 <= piece.size <= 24
        :pocket(_) => 18 <= piece.size <= 40
        :post | :pillar => 10 <= piece.size <= 60
      }
    }
}

pub spec fn Arrangement.is_spaced(self) -> Bool {
  every later in 0..@pieces.size {
    is_in_room(@pieces[later])
      and every earlier in 0..later { not overlap(@pieces[earlier], @pieces[later]) }
  }
}

// Why these pieces can't go on the level while its cushion has this shape.
pub fn Arrangement.refusal(self, level: Level, bends: [Int]) -> Refusal? {
  claim (result is none)
    == (@keeps_limits()
      and @is_spaced()
      and @put_on(level).allows(bends)
      and @put_on(level).allows(level.unbent()))

  if @broken_limit() is some(refusal) { return refusal }
  if @crowding() is some(refusal) { return refusal }
  arranged = @put_on(level)
  if not arranged.allows(bends) { return :cushion }
  if not arranged.allows(level.unbent()) { return :unbent_cushion }
  none
}

// It's none if the pieces are refused.
pub fn Arrangement.board(self, level: Level, bends: [Int]) -> Board? {
  claim (result is not none) == (@refusal(level, bends) is none)
  claim if result is some(made) {
    identical(made.level, @put_on(level)) and made.bends == bends
  }

  if @refusal(level, bends) is none { Board.shaped(@put_on(level), bends) } else { none }
}

pub fn Arrangement.broken_limit(self) -> Refusal? {
  claim (result is none) == @keeps_limits()

  if not (1 <= @bounces <= 3) { return :bounces }
  fans = @pieces.filter(piece => piece.kind is :fan(_, _))
  if fans.is_empty() { return :no_fan }
  if fans.size > 4 { return :too_many(fans[0].kind) }
  for color in Color.all {
    if @count(:pocket(color)) > 1 { return :too_many(:pocket(color)) }
  }

  if @count(:post) > 6 { return :too_many(:post) }
  if @count(:pillar) > 2 { return :too_many(:pillar) }
  misfit = try @pieces.first_where(piece => not piece.has_allowed_size())
  :wrong_size(misfit.kind)
}

fn Arrangement.count(self, kind: Kind) -> Int { @pieces.count(piece => piece.kind == kind) }

fn Arrangement.crowding(self) -> Refusal? {
  claim (result is none) == @is_spaced()

  for i, piece in @pieces {
    if not is_in_room(piece) { return :out_of_room(piece.kind) }
    if @pieces[..i].first_where(it => overlap(it, piece)) is some(other) {
      return :overlap(piece.kind, other.kind)
    }
  }

  none
}

pub fn is_in_room(piece: Piece) -> Bool {
  piece.bodies().all(
    body => body.radius <= body.center.x <= room_width - body.radius
      and body.radius <= body.center.y <= room_height - body.radius
  )
}

// Pieces may touch, except that a ball that started against a post could have a path of no length.
pub fn overlap(one: Piece, other: Piece) -> Bool {
  may_touch = not ((one.kind, other.kind) is (:fan(_, _), :post) | (:post, :fan(_, _)))
  others = other.bodies()
  one.bodies().any(body => others.any(it => discs_overlap(body, it, may_touch)))
}

fn discs_overlap(one: Disc, other: Disc, may_touch: Bool) -> Bool {
  reach = one.radius + other.radius
  excess = (one.center - other.center).length_squared() - reach * reach
  if may_touch { excess < 0.0 } else { excess <= 0.0 }
}
