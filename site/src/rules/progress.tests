import ../levels/one_bounce { first_bend, off_center }
import ./samples { peg_at, solved, with_pegs }

test "a level remembers its last win, whatever is saved after it" (pegs: List<u8>) {
  var saved = Progress {}, last: List<Int>? = none
  saved.remember(solved(off_center))

  // Some of these win, and some don't.
  for peg in pegs.map(peg => 120 + Int(peg) % 70) {
    board = with_pegs(first_bend, [peg])
    saved.remember(board)
    saved.remember_hint(first_bend.name)
    for _, edit record in saved.records { record = json.decode<Record>(json.encode(record)) }
    if board.score() == 7 { last = peg_at(peg) }
    expect saved.last_win(first_bend) == last
  }

  expect saved.last_win(off_center) == off_center.answer()
}

test "a save from before My win has a win only if it's won as it stands, and then keeps it" {
  (record, win) = each<(Text, List<Int>?)>(
    (`{"bends": [0, 152, 0, 0, 0], "medal": "hinted", "has_seen_hint": true}`, some(peg_at(152))),
    (`{"bends": [0, 100, 0, 0, 0], "medal": "unaided", "has_seen_hint": false}`, none),
    (`{"bends": [152], "medal": "unaided"}`, none),
  )
  var saved = json.decode<Record>(record)
  expect saved.last_win(first_bend) == win
  saved.update(Board(first_bend))
  expect saved.last_win(first_bend) == win
}

test "a save that's been given a win by hand, but no medal, has no win to go back to" {
  forged = each(Record { bends: peg_at(152) }, Record { win: peg_at(152) })
  expect forged.last_win(first_bend) is none
}
