import ../levels/one_bounce { the_bulge }
import ../levels/two_bounces { telescope }
import ../rules/piece { Piece, Spread }
import ../rules/samples { peg_at, placed, solved }
import ./sample_tables { low_road_at }

test "a table is a puzzle only if it's won as it stands, and isn't won unbent" {
  var design = low_road_at(135)
  expect design.puzzle().answer() == peg_at(135)
  expect low_road_at(152).puzzle() fails Flaw.not_won
  design.arrangement.pieces[0].kind = :fan(:amber, :spreading(-66, -62))
  expect design.game()?.is_won() == true
  expect design.puzzle() fails Flaw.won_unbent
}

test "a table that couldn't have been made is damaged" {
  var design = low_road_at(135)
  match each(0..9) {
    0 => design.name = each("", " Low Road", "x".repeat(41))
    1 => design.original = "Gone"
    2 => design.bends = [135]
    3 => design.bends[0] = 1
    4 => design.bends[1] = Int.max_value()
    5 => design.arrangement.bounces = each(0, 256)
    6 => design.arrangement.pieces[0].size = each(1, Int.max_value())
    7 => design.arrangement.pieces[0].kind = :fan(:amber, :parallel(0, 0, -70))
    else => design.arrangement.pieces.push(placed(:post, 370, 560, 20))
  }

  expect design.game() is none
  expect design.puzzle() fails Flaw.damaged
}

test "a level's own fans can be turned, but not reshaped or multiplied" {
  var bulge = Design.of("Mine", "The Bulge", solved(the_bulge))
  (spread, is_sound) = each(
    (Spread.converging(340, -44, 48), true),
    (Spread.converging(340, -44, 46), false),
    (Spread.converging(339, -46, 46), false),
    (Spread.converging(340, i32.min_value(), i32.max_value()), false),
  )
  bulge.arrangement.pieces[0].kind = :fan(:blue, spread)
  expect (bulge.game() is not none) == is_sound

  var three_rows = Design.of("Mine", "Telescope", solved(telescope))
  three_rows.arrangement.pieces.push(Piece { ..three_rows.arrangement.pieces[0], x: 200 })
  expect three_rows.game() is none
}

expect name_from("\u{a0} Low Road ") == "Low Road" and name_from("\u{3000}") is none
expect name_from("🎱".repeat(40)) is not none and name_from("🎱".repeat(41)) is none
