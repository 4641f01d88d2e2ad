import ../levels/catalog { levels }
import ../levels/two_bounces { periscope }
import ../rules/arrangement { Arrangement }
import ../rules/board { Board }
import ../rules/samples { placed, solved }
import ./sample_tables { forged, low_road_at, low_road_code }

expect design_in(low_road_code) == low_road_at(135)

test "any level that's won can be shared, and its link has that level's paths" (bends: [i8; 12]) {
  set_time_limit(5m)
  for level in levels {
    opened =
      design_in(code_for(Design.of("Mine", level.name, solved(level)))) else panic("the link opens")
    var original = Board(level), shared = Board(opened.puzzle())
    expect shared.level.answer() == level.answer() and shared.shots == original.shots
    wanted = List.filled_by(level.knots.size, i => Int(bends[i]))
    expect shared.bend_toward(wanted) == original.bend_toward(wanted)
    expect shared.shots == original.shots
  }
}

test "a link that's cut short anywhere is refused" {
  for size in 0..low_road_code.size { expect design_in(low_road_code.first_bytes(size)) is none }
}

test "a link whose cushion doesn't win, or whose cue is in a post, is refused" {
  var design = low_road_at(135)
  expect design_in(forged(design)) == design and design_in(forged(low_road_at(152))) is none
  design.arrangement.pieces.push(placed(:post, 360, 570, 20))
  expect design_in(forged(design)) is none
}

test "a link with a wrong letter is refused, or else is a fair table" (at: u8, letter: u8) {
  var code: List<u8> = low_road_code.bytes
  code[Int(at) % code.size] = letter % 128
  design = design_in(code.utf8_lossy()) else return
  expect solved(design.puzzle()).is_solved() and not Board(design.puzzle()).is_solved()
}

test "the wordiest table leaves 300 of a link's 2,000 characters for the page's address" {
  wide = i32.min_value()
  pieces = List.filled(4, placed(:fan(:amber, :converging(340, wide, wide)), -333, -333, 24))
    + List.filled(2, placed(:pocket(:amber), 900, 600, 40))
    + List.filled(6, placed(:post, 900, 600, 60))
    + List.filled(2, placed(:pillar, 900, 600, 60))
  design = Design {
    name: each("🎱", "\u{1}").repeat(40),
    original: "Whispering Gallery",
    arrangement: Arrangement { bounces: 3, pieces },
    bends: periscope.knots.map(_ => -100),
  }

  expect encoded(design).size <= 1700
}
