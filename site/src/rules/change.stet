// The ways to change an arrangement. These only propose, and `Arrangement.refusal` decides.
import ./arrangement { Arrangement, Refusal, is_in_room, overlap }
import ./board { Board }
import ./piece { Field, Kind, Piece, sizes }
import ./shot { Color }

// A piece goes by its position in the list.
pub type Change =
  | add(Kind)
  | remove(piece: Int)
  | shift(piece: Int, east: i32, south: i32)
  | set(piece: Int, Field, i32)
  | recolor(piece: Int, Color)
  | bounces(Int)

pub fn new_fan(color: Color) -> Kind { :fan(color, :spreading(-110, -70)) }

table usual_size(kind: Kind) -> Int {
  :fan(_, _) => 7
  :pocket(_) => 28
  :post      => 20
  :pillar    => 30
}

// The board gives the cushion, which a new piece has to keep clear of.
pub fn Change.applied_to(self, before: Arrangement, board: Board) -> Arrangement {
  var after = copy before
  match self {
    :add(kind) => after.pieces.push(new_piece(kind, before, board))
    :remove(i) => _ = after.pieces.remove(i)
    :shift(i, east, south) => {
      after.pieces[i].x += east
      after.pieces[i].y += south
    }
    :set(i, field, number) => after.pieces[i].set(field, number) catch _ { fail Refusal.too_large }
    :recolor(i, color) => after.pieces[i].recolor(color)
    :bounces(count) => after.bounces = count
  }

  after
}

// It goes on the free spot that's nearest the middle of the room, and shrinks if it has to.
fn new_piece(kind: Kind, others: Arrangement, board: Board) -> Piece {
  usual = Piece { kind, x: 0, y: 0, size: usual_size(kind) }
  fuller = Arrangement { ..others, pieces: others.pieces + [usual] }
  if fuller.broken_limit() is some(refusal) { fail refusal }

  edges = [board.bends, board.level.unbent()].map(bends => board.level.outline(bends).polygon())
  for size in [usual.size, sizes(kind).0] {
    for (x, y) in spots_from_middle() {
      piece = Piece { kind, x, y, size }
      if not is_in_room(piece) or others.pieces.any(other => overlap(other, piece)) { continue }
      alone = Arrangement { ..others, pieces: [piece] }.put_on(board.level)
      if edges.all(edge => alone.obstruction_at(edge) is none) { return piece }
    }
  }

  fail Refusal.no_space(kind)
}

// Every tenth point of the room, each way.
fn spots_from_middle() -> List<(Int, Int)> {
  spots = List.filled_by(100 * 70, i => (i % 100 * 10, i / 100 * 10))
  spots.sorted_by(((x, y)) => (x - 500).pow(2) + (y - 350).pow(2))
}
