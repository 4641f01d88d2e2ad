// Tables such as a player might make, for the tests to share.
import random
import ./arrangement { Arrangement }
import ./board { Board }
import ./change { Change, new_fan }
import ./level { Level }
import ./piece { Field, Kind }
import ./shot { Color }

// Many of these will be refused. Half of the angles are round ones, which retrace their paths.
pub fn random_change(edit rng: random.Rng, arrangement: Arrangement) -> Change {
  (i, color) = (rng.below(arrangement.pieces.size), Color.all[rng.below(2)])
  (piece, field) = (arrangement.pieces[i], [Field.aim, :aim, :first, :last][rng.below(4)])
  angle = if rng.chance(0.5) { rng.between(-360, 360) } else { rng.between(-4, 4) * 45 }
  match rng.below(12) {
    0..=2 => :add([new_fan(color), :pocket(color), :post, :post, Kind.pillar][rng.below(5)])
    3 => :remove(i)
    4 => :bounces(rng.between(0, 4))
    5 => :set(i, :size, i32(rng.between(1, 61)))
    6 if piece.color() is not none => :recolor(i, color)
    7 | 8 if piece.get(field) is not none => :set(i, field, i32(angle))
    else => :shift(i, i32(rng.between(-25, 25) * 10), i32(rng.between(-15, 15) * 10))
  }
}

// The level, unbent, after some of those changes.
pub fn rearranged(level: Level, seed: u32) -> Level {
  var rng = random.new(seed), arrangement = Arrangement.of(level)
  board = Board(level)
  for _ in 0..rng.between(1, 40) {
    proposed = random_change(edit rng, arrangement).applied_to(arrangement, board) catch _ {
      continue
    }

    if proposed.refusal(level, board.bends) is none { arrangement = proposed }
  }

  arrangement.put_on(level)
}
