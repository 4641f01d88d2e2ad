import ../levels/catalog { levels }
import ../levels/one_bounce { first_bend, sunbeams, the_bulge }
import ./geometry { point }
import ./level { Level }

fn solved(level: Level) -> Board {
  Board.shaped(level, level.answer()) else panic("the answer is allowed")
}

fn eccentricity_of(level: Level) -> F64 { conics_found(solved(level))[0].eccentricity.length() }

test "each level's curve is the kind that its words name" {
  expect eccentricity_of(first_bend) < 0.9
  expect eccentricity_of(sunbeams) == 1.0
  expect eccentricity_of(the_bulge) > 1.1
}

test "the first level's ellipse has the width that its foci and its height call for" {
  // The foci are 130 from (500, 480), and the top is 342 above, so the ends are 366 away.
  end = conics_found(solved(first_bend))[0].point_toward(point(-1, 0)) else panic("it's closed")
  expect distance(end, point(134, 480)) < 2.0
}

test "each fan of one bounce has a curve, which goes through its bounces" {
  board = solved(each(levels.filter(level => level.bounces == 1)))
  found = conics_found(board)
  expect found.size == board.level.fans.size
  for spot in board.shots.map(shot => shot.legs[0].end()) {
    on_curves = found.filter_map(it => it.point_toward((spot - it.focus).normalize_or_zero()))
    expect on_curves.any(other => distance(other, spot) < 5.0)
  }
}

test "an unsolved level gives nothing away" { expect conics_found(Board(first_bend)).is_empty() }
