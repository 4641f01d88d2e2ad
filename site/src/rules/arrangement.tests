import ../levels/catalog { levels }
import ../levels/one_bounce { first_bend, sunbeams, the_bulge }
import ./samples { low_road, peg_at, placed }

test "every level's pieces keep the rules, and give back exactly that level" {
  level = levels[each(0..levels.size)]
  expect Arrangement.of(level).refusal(level, level.answer()) is none
  expect Arrangement.of(level).put_on(level) == level
}

// Low Road's cue is at (370, 560), and its pocket of 28 is at (630, 560).
fn refusal_with(extra: List<Piece>, peg: Int = 135) -> Refusal? {
  Arrangement { bounces: 1, pieces: low_road().pieces + extra }.refusal(first_bend, peg_at(peg))
}

test "pieces may touch but not overlap, and a cue may not even touch a post" {
  expect refusal_with([placed(:post, 630, 512, 20)]) is none
  expect refusal_with([placed(:post, 630, 513, 20)]) == :overlap(:post, :pocket(:amber))
  expect refusal_with([placed(:post, 398, 560, 20)]) is none
  expect refusal_with([placed(:post, 397, 560, 20)]) is some(:overlap(:post, :fan(_, _)))

  cue = low_road().pieces[0]
  expect refusal_with([Piece { ..cue, x: 384 }]) is none
  expect refusal_with([Piece { ..cue, x: 383 }]) == :overlap(cue.kind, cue.kind)
}

test "a fan counts as each of its cue balls, and not as the cloth between them" {
  (level, x, y, is_refused) = each(
    (sunbeams, 140, 248, true),
    (sunbeams, 140, 282, false),
    (the_bulge, 481, 380, true),
    (the_bulge, 481, 350, false),
  )
  var arrangement = Arrangement.of(level)
  arrangement.pieces.push(placed(:post, x, y, 10))
  expect (arrangement.refusal(level, level.unbent()) is not none) == is_refused
}

test "a piece keeps its distance from the cushion, both as it stands and unbent" {
  expect refusal_with([placed(:post, 500, 316, 20)]) is none
  expect refusal_with([placed(:post, 500, each(315, 230), 20)]) == :unbent_cushion
  expect refusal_with([placed(:post, 500, 316, 20)], peg: -10) == :cushion
  expect refusal_with([placed(:pillar, 500, 100, 20)]) == :cushion
  expect refusal_with([placed(:pillar, 500, 240, 20)], peg: -60) == :unbent_cushion
  expect refusal_with([placed(:pillar, 500, 450, 20)]) == :cushion
}

test "a piece stays wholly in the room" {
  expect refusal_with([placed(:pillar, 20, 20, 20), placed(:pillar, 980, 680, 20)]) is none
  (x, y) = each((19, 20), (20, 19), (981, 680), (980, 681), (Int.max_value(), 0))
  expect refusal_with([placed(:pillar, x, y, 20)]) == :out_of_room(:pillar)
}

test "a table has only so many of each kind" {
  (kind, y, room_for) = each(
    (low_road().pieces[0].kind, 400, 3),
    (Kind.pocket(:amber), 400, 0),
    (Kind.pocket(:blue), 400, 1),
    (Kind.post, 400, 6),
    (Kind.pillar, 30, 2),
  )
  row = List.filled_by(room_for + 1, i => placed(kind, 250 + 50 * i, y, 20))
  expect refusal_with(row[1..]) is none and refusal_with(row) == :too_many(kind)
}
