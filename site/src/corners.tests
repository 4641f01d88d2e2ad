// Round numbers can aim a ball exactly at a corner, along the very line of the cushion there.
import test_tabs { open_blank_tab, open_tab }
import ./arranger { add_piece }
import ./levels/one_bounce { the_bulge, the_pillar }
import ./levels/physics { expect_on_cloth }
import ./levels/two_bounces { telescope }
import ./player { bend_of, enter, lined_up, notice_shown, open_design, press_share, saved_under }
import ./rules/arrangement { Arrangement }
import ./rules/board { Board }
import ./rules/level { Level }
import ./rules/piece { Piece }
import ./rules/samples { placed }
import ./rules/shot { Color }
import ./tables/design { Design }
import ./tables/link { forged }

fn new_fan(color: Color, x: Int, y: Int, aim: i32) -> Piece {
  placed(:fan(color, :spreading(aim - 20, aim + 20)), x, y, 7)
}

fn made_from(level: Level, bounces: Int, pieces: [Piece], pegs: [Int]) -> Design {
  var bends = level.unbent()
  for i, peg in level.pegs() { bends[peg] = pegs[i] }
  Design { name: "Mine", original: level.name, arrangement: Arrangement { bounces, pieces }, bends }
}

fn pieces_of(level: Level) -> List<Piece> { Arrangement.of(level).pieces }

fn board_of(design: Design) -> Board { design.game()?.board else panic("the table is allowed") }

// Every ball meets the corner at (600, 230), with the pocket straight on beyond the wood.
fn false_win(peg: Int) -> Design {
  pieces = [
    placed(:pocket(:amber), 270, 560, 28),
    placed(:fan(:amber, :spreading(135, 135)), 630, 200, 7),
  ]
  made_from(telescope, 1, pieces, [0, 0, 0, peg])
}

fn into_the_bulge(peg: Int) -> Design {
  made_from(the_bulge, 1, pieces_of(the_bulge) + [new_fan(:blue, 430, 260, 45)], [0, peg, 0])
}

test "a ball that meets a corner exactly stays on the cloth, and pots nothing beyond it" {
  (rows, pocket) = (pieces_of(telescope)[..2], placed(:pocket(:amber), 270, 560, 28))
  board = board_of(
    each(
      made_from(telescope, 1, rows + [pocket, new_fan(:amber, 630, 200, 135)], [0, 0, 0, -80]),
      false_win(each(-79, -80, -81)),
      made_from(telescope, 2, pieces_of(telescope) + [new_fan(:blue, 450, 510, -90)], [
        0, 70, 60, 30,
      ]),
    )
  )
  expect board.score() == 0
  expect_on_cloth(board.table, board.shots)
}

test "a ball that grazes its way into a corner has a path" {
  no_pillar = pieces_of(the_pillar).filter(piece => piece.kind is not :pillar)
  board = board_of(
    each(
      into_the_bulge(-110),
      made_from(the_pillar, 3, no_pillar + [new_fan(:blue, 360, 380, -45)], [
        -20, -20, 90, 180, 20,
      ]),
    )
  )
  expect_on_cloth(board.table, board.shots)
}

test "a table whose win went through the rails isn't won, and can't be shared" with test_tabs {
  set_time_limit(2m)
  tab = open_design(open_blank_tab(), false_win(-79))
  for _ in 0..2 {
    expect lined_up(tab) == "0 of 7" and press_share(tab).starts_with("This table isn't won")
    tab.press_in("Peg 4", "right")
  }

  expect bend_of(tab, 4) == -81 and lined_up(tab) == "0 of 7"
}

test "a link that aims into a corner, and doesn't win, is refused like any other" with test_tabs {
  set_time_limit(2m)
  tab = open_tab("/")
  tab.click("Make a table")
  before = saved_under(tab, "")
  tab.visit("/#{forged(each(false_win(-80), into_the_bulge(-110)))}")
  expect notice_shown(tab).starts_with("That link can't be opened.")
    and saved_under(tab, "") == before
}

test "The Bulge's peg gets to -110, whether the fan is aimed before or after" with test_tabs {
  set_time_limit(2m)
  tab = open_tab("/")
  for target in ["Level 6: The Bulge", "Make a table"] { tab.click(target) }
  add_piece(tab, "Blue fan")
  enter(tab, [("X", 430), ("Y", 260)])
  aims_first = each(true, false)
  if aims_first { enter(tab, [("Aim", 45)]) }
  for _ in 0..11 { tab.press_in("Peg 2", "shift+left") }
  if not aims_first { enter(tab, [("Aim", 45)]) }
  expect tab.value("Aim") == "45" and bend_of(tab, 2) == -110 and lined_up(tab) == "0 of 17"
  tab.reload()
  expect bend_of(tab, 2) == -110 and lined_up(tab) == "0 of 17"
}
