import random
import ../levels/catalog { levels }
import ../levels/finale { full_circle }
import ../levels/one_bounce { first_bend, sunbeams, the_bulge, the_gate, whispering_gallery }
import ../levels/two_bounces { off_the_rail }
import ../levels/kit
import ./geometry { point }
import ./level { Level }
import ./random_tables { rearranged }
import ./samples { distance_to_curve, solved, with_pegs }
import ./shot { Leg, Pocket }

fn eccentricity_of(level: Level) -> F64 { conics_found(solved(level))[0].eccentricity.length() }

test "each level's curve is the kind that its words name" {
  expect eccentricity_of(first_bend) < 0.9
  expect eccentricity_of(sunbeams) == 1.0
  expect eccentricity_of(the_bulge) > 1.1
}

test "the first level's ellipse has the width that its foci and its height call for" {
  // The foci are 130 from (500, 480), and the top is 342 above, so the ends are 366 away.
  end = conics_found(solved(first_bend))[0].point_toward(point(-1, 0)) else panic("it's closed")
  expect distance(end, point(134, 480)) < 2.0
}

test "each fan of one bounce has a curve, which goes through its bounces" {
  board = solved(each(levels.filter(level => level.bounces == 1)))
  found = conics_found(board)
  expect found.size == board.level.fans.size
  for spot in board.shots.map(shot => shot.legs[0].end()) {
    on_curves = found.filter_map(it => it.point_toward((spot - it.focus).normalize_or_zero()))
    expect on_curves.any(other => distance(other, spot) < 5.0)
  }
}

test "an unsolved level gives nothing away" { expect conics_found(Board(first_bend)).is_empty() }

test "a near miss has no curve, and nor has a win of two bounces" {
  (near_miss, banked) = (with_pegs(sunbeams, [-115, 30, 12]), with_pegs(off_the_rail, [47, 102, 4]))
  expect near_miss.score() == 2 and conics_found(near_miss).is_empty()
  expect banked.score() == 8 and conics_found(banked).is_empty()
}

fn other_focus(curve: Conic) -> Point {
  curve.focus
    + curve.eccentricity * (2.0 * curve.size / (1.0 - curve.eccentricity.length_squared()))
}

test "a win that stands off the true parabola still has one" {
  board = with_pegs(sunbeams, each([-115, 53, 12], [-130, 49, 3]))
  found = conics_found(board)
  expect board.score() == 8 and found.size == 1
  expect found[0].focus == point(640, 418) and found[0].eccentricity.length() == 1.0
}

test "a win that stands off the true ellipse still has one" {
  (board, cue, pocket) = each(
    (with_pegs(full_circle, [80, 61, 34, 57, 86, 77, 41, 59]), point(330, 350), point(670, 350)),
    (with_pegs(whispering_gallery, [43, 30, 69, 45, 71]), point(321, 470), point(679, 470)),
  )
  found = conics_found(board)
  expect board.is_solved() and found.size == 1
  expect found[0].eccentricity.length() < 1.0
  expect found[0].focus == pocket and distance(other_focus(found[0]), cue) < 0.01
  expect_middle_curve(found[0], board, board.level.fans[0])
  for shot in board.shots {
    expect distance_to_curve(shot.legs[0].end(), found[0]) < 16.0
  }
}

// Hardly any random shape wins, so this wanders off from the answer by moves that keep the win.
fn random_win(level: Level, seed: u32) -> Board {
  var rng = random.new(seed), board = solved(level)
  for _ in 0..100 {
    var bends = copy board.bends
    slide = rng.between(-8, 8)
    for peg in level.pegs() {
      bends[peg] += slide + (if rng.chance(0.4) { rng.between(-10, 10) } else { 0 })
    }

    if Board.shaped(level, bends) is some(moved) and moved.is_solved() { board = moved }
  }

  board
}

// On a level, the other bounces are near the curve too.
fn expect_to_fit(curve: Conic, board: Board, fan: Fan) {
  expect_middle_curve(curve, board, fan)
  pocket = board.level.pockets.filter(it => it.color == fan.color)[0].disc
  for ball in fan.balls() {
    expect distance_to_curve(trace_shot(board.table, ball, 1).legs[0].end(), curve) < pocket.radius
  }
}

test "any win of one bounce has a curve for each fan, with its foci and its size" (seed: u32) {
  set_time_limit(120s)
  for level in levels.filter(level => level.bounces == 1) {
    board = random_win(level, seed)
    found = conics_found(board)
    expect found.size == level.fans.size
    for i, fan in level.fans { expect_to_fit(found[i], board, fan) }
  }
}

// The Bulge's table, whose bending cushion starts along x = 740.
fn converging_win(aim: Aim, pocket_x: F64, pegs: [Int]) -> Board {
  fans: List<Fan> = [Fan { count: 4, aim }]
  with_pegs(Level { ..the_bulge, fans, pockets: [kit.pocket(pocket_x, 350, 40)] }, pegs)
}

test "a fan that converges before it gets to the cushion has an ellipse" {
  board = converging_win(:converging(point(620, 250), 340, 10, 14), 400, [0, 0, 0])
  found = conics_found(board)
  expect board.is_solved() and found[0].eccentricity.length() < 1.0
  expect_to_fit(found[0], board, board.level.fans[0])
}

test "a fan that converges on the pocket's mirror image has the straight line between them" {
  board = converging_win(:converging(point(820, 350), 340, 33, 46), 660, [0, 0, 0])
  expect board.is_solved()
  for y in [100.0, 350.0, 600.0] {
    expect distance_to_curve(point(740, y), conics_found(board)[0]) < 0.01
  }
}

fn two_ball_win(level: Level, aim: Aim, pocket: Pocket, pegs: [Int]) -> Board {
  with_pegs(Level { ..level, fans: [Fan { count: 2, aim }], pockets: [pocket] }, pegs)
}

test "where no one ellipse fits both bounces, it has the true foci and goes through one of them" {
  (board, bounces) = each(
    (
      two_ball_win(first_bend, :spreading(point(370, 480), -70, 45), kit.pocket(630, 480, 28), [
        152,
      ]),
      [point(494.5, 138), point(500, 610)],
    ),
    (
      two_ball_win(
        whispering_gallery,
        :spreading(point(358, 487), -137, -34),
        kit.pocket(732, 445, 28),
        [19, 10, 18, 6, 58],
      ),
      [point(201, 340.6), point(711.6, 248.5)],
    ),
  )
  found = conics_found(board)
  expect board.score() == 2 and found.size == 1
  expect bounces.any(spot => distance_to_curve(spot, found[0]) < 0.5)
  expect found[0].focus == board.level.pockets[0].disc.center
  expect distance(other_focus(found[0]), board.shots[0].legs[0].ray.from) < 0.5
}

// What's the same all along one of a fan's curves: the length of a path by way of it, give or take.
fn path_length(fan: Fan, leg: Leg, pocket: Point) -> F64 {
  head_start = if fan.aim is :parallel(_, _, angle) {
    heading(angle).dot(leg.ray.from)
  } else {
    0.0
  }

  head_start + leg.length + distance(leg.end(), pocket)
}

fn expect_middle_curve(curve: Conic, board: Board, fan: Fan) {
  pocket = board.level.pockets.filter(it => it.color == fan.color)[0].disc.center
  expect curve.focus == pocket
  match fan.aim {
    :spreading(spot, _, _) | :converging(spot, _, _, _) => {
      expect distance(other_focus(curve), spot) < 0.01
    }
    :parallel(_, _, angle) => { expect curve.eccentricity == -heading(angle) }
  }

  legs = fan.balls().map(ball => trace_shot(board.table, ball, 1).legs[0])
  lengths = legs.map(leg => path_length(fan, leg, pocket))
  expect legs.any(leg => {
    own = path_length(fan, leg, pocket)
    (shorter, longer) = (lengths.count(it => it < own - 1e-6), lengths.count(it => it > own + 1e-6))
    max(shorter, longer) * 2 <= legs.size and distance_to_curve(leg.end(), curve) < 0.5
  })
}

// Hardly any of these is a win, so their bounces are as scattered as can be.
test "on any table, a fan's curve has its true foci, and goes through its middle bounce" (
  number: u8,
  seed: u32,
) {
  set_time_limit(120s)
  for original in [levels[Int(number) % levels.size], sunbeams, the_bulge] {
    board = Board(Level { ..rearranged(original, seed), posts: [] })
    for fan in board.level.fans {
      all_bounce = fan.balls().all(ball => trace_shot(board.table, ball, 1).legs.size == 2)
      if all_bounce and board.level.pockets.any(it => it.color == fan.color) {
        expect_middle_curve(fit(board, fan), board, fan)
      }
    }
  }
}

// The bulge only clips these balls, so their bounce is on the line between the foci, or close by.
test "a curve that's as thin as a line is still drawn truly, and through its bounce" {
  (cue, y) = (point(300, 339), F64(each(339..365)))
  aim = each(
    Aim.spreading(cue, 0, 0),
    :parallel(cue, cue, 0),
    :converging(point(400, 339), 100, 0, 0),
  )
  board =
    two_ball_win(Level { ..the_gate, posts: [] }, aim, kit.pocket(640, y, 40), [200, -50, 200])
  expect board.is_solved()
  curve = conics_found(board)[0]
  expect_middle_curve(curve, board, board.level.fans[0])

  // Nearly all of it is within a few degrees of west, as seen from the pocket.
  west = curve.eccentricity.y.atan2(curve.eccentricity.x).to_degrees()
  for degrees in [0.01, 0.1, 0.3, 0.5, 1.5] {
    spot = curve.point_toward(heading(west + degrees)) else continue
    expect distance_to_curve(spot, curve) < 0.5
  }
}
