// Round numbers can aim a ball exactly at a corner, along the very line of the cushion there.
import json
import test_tabs { open_blank_tab, open_tab }
import ./helpers/openers { open_design }
import ./helpers/player {
  add_piece, bend_of, enter, lined_up, my_tables, notice_shown, press_share, saved_under,
}
import ./levels/one_bounce { first_bend, the_bulge, the_pillar }
import ./levels/two_bounces { periscope, telescope }
import ./rules/arrangement { Arrangement }
import ./rules/board { Board }
import ./rules/geometry { distance, point }
import ./rules/level { Level }
import ./rules/piece { Piece }
import ./rules/samples { placed }
import ./rules/shot { Color }
import ./rules/slow_cushion { expect_on_cloth }
import ./tables/design { Design }
import ./tables/link { design_in }
import ./tables/sample_tables { forged, made_from }

// The fan that Add gives, once its place and its Aim have been typed.
fn fan_aimed(color: Color, x: Int, y: Int, aim: i32) -> Piece {
  placed(:fan(color, :spreading(aim - 20, aim + 20)), x, y, 7)
}

fn pieces_of(level: Level) -> List<Piece> { Arrangement.of(level).pieces }

fn board_of(design: Design) -> Board { design.game()?.board else panic("the table is allowed") }

// Every ball meets the corner at (600, 230), with the pocket straight on beyond the wood.
fn false_win(peg: Int) -> Design {
  pieces = [
    placed(:pocket(:amber), 270, 560, 28),
    placed(:fan(:amber, :spreading(135, 135)), 630, 200, 7),
  ]
  made_from(telescope, 1, pieces, [0, 0, 0, peg])
}

fn into_the_bulge(peg: Int) -> Design {
  made_from(the_bulge, 1, pieces_of(the_bulge) + [fan_aimed(:blue, 430, 260, 45)], [0, peg, 0])
}

test "a ball that meets a corner exactly stays on the cloth, and pots nothing beyond it" {
  (rows, pocket) = (pieces_of(telescope)[..2], placed(:pocket(:amber), 270, 560, 28))
  board = board_of(
    each(
      made_from(telescope, 1, rows + [pocket, fan_aimed(:amber, 630, 200, 135)], [0, 0, 0, -80]),
      false_win(each(-79, -80, -81)),
      made_from(telescope, 2, pieces_of(telescope) + [fan_aimed(:blue, 450, 510, -90)], [
        0, 70, 60, 30,
      ]),
    )
  )
  expect board.score() == 0
  expect_on_cloth(board.table, board.shots)
}

test "a ball that grazes its way into a corner has a path" {
  no_pillar = pieces_of(the_pillar).filter(piece => piece.kind is not :pillar)
  board = board_of(
    each(
      into_the_bulge(-110),
      made_from(the_pillar, 3, no_pillar + [fan_aimed(:blue, 360, 380, -45)], [
        -20, -20, 90, 180, 20,
      ]),
    )
  )
  expect_on_cloth(board.table, board.shots)
}

test "a ball whose bounce would take it off the cloth stops in the corner, with bounces to spare" {
  (design, corner) = each(
    (one_line(telescope, 3, (630, 200), 135, (270, 560), [0, 0, 0, -80]), point(600, 230)),
    (one_line(telescope, 3, (450, 510), -90, (730, 350), [0, 70, 60, 30]), point(450, 470)),
    (one_line(the_bulge, 3, (430, 260), 45, (300, 350), [0, -110, 0]), point(740, 570)),
  )
  shot = board_of(design).shots[0]
  expect shot.outcome == :misses and shot.legs.size == 1
  expect distance(shot.last_leg().end(), corner) < 0.01
}

fn one_line(
  level: Level,
  bounces: Int,
  cue: (Int, Int),
  aim: i32,
  pocket: (Int, Int),
  pegs: [Int],
) -> Design {
  fan = placed(:fan(:amber, :spreading(aim, aim)), cue.0, cue.1, 2)
  made_from(level, bounces, [fan, placed(:pocket(:amber), pocket.0, pocket.1, 18)], pegs)
}

test "a ball can still win by way of a corner, or along a rail" {
  design = each(
    // Into a square corner, and straight back.
    one_line(first_bend, 2, (730, 510), 45, (630, 410), [0]),
    // Down the very edge of the wall, and up again.
    one_line(periscope, 1, (430, 300), 90, (430, 200), [0, 0, 0, 0]),
  )
  expect board_of(design).is_solved()
}

test "a shared table that an older save kept for a false win still opens, with its medal and its win"
    with test_tabs {
  set_time_limit(2m)
  (design, code) = (false_win(-80), forged(false_win(-80)))
  record = `{"medal":"unaided","win":` + json.encode(design.bends) + "}"
  kept = `{"shared":[` + json.encode(design) + "," + record + "]}"
  tab = open_blank_tab()
  tab.store(
    :local,
    "tables",
    `{"last_opened":"` + code + `","tables":{"` + code + `":` + kept + "}}",
  )
  tab.visit("/")
  tab.click("My win")
  expect bend_of(tab, 4) == -80 and lined_up(tab) == "0 of 7"
  expect my_tables(tab) == ["Mine", "Shared, solved with no hint"] and design_in(code) is none
}

test "a table whose win went through the rails isn't won, and can't be shared" with test_tabs {
  set_time_limit(2m)
  tab = open_design(open_blank_tab(), false_win(-79))
  for _ in 0..2 {
    expect lined_up(tab) == "0 of 7" and press_share(tab).starts_with("This table isn't won")
    tab.press_in("Peg 4", "right")
  }

  expect bend_of(tab, 4) == -81 and lined_up(tab) == "0 of 7"
}

test "a link that aims into a corner, and doesn't win, is refused like any other" with test_tabs {
  set_time_limit(2m)
  tab = open_tab("/")
  tab.click("Make a table")
  before = saved_under(tab, "")
  tab.visit("/#{forged(each(false_win(-80), into_the_bulge(-110)))}")
  expect notice_shown(tab).starts_with("That link can't be opened.")
    and saved_under(tab, "") == before
}

test "The Bulge's peg gets to -110, whether the fan is aimed before or after" with test_tabs {
  set_time_limit(2m)
  tab = open_tab("/")
  for target in ["Level 6: The Bulge", "Make a table"] { tab.click(target) }
  add_piece(tab, "Blue fan")
  enter(tab, [("X", 430), ("Y", 260)])
  aims_first = each(true, false)
  if aims_first { enter(tab, [("Aim", 45)]) }
  for _ in 0..11 { tab.press_in("Peg 2", "shift+left") }
  if not aims_first { enter(tab, [("Aim", 45)]) }
  expect tab.value("Aim") == "45" and bend_of(tab, 2) == -110 and lined_up(tab) == "0 of 17"
  tab.reload()
  expect bend_of(tab, 2) == -110 and lined_up(tab) == "0 of 17"
}
