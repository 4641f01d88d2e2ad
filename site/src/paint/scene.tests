// Reads the table at rest back from the canvas, on every level.
import test_tabs { BrowserTab, TestColor }
import ../helpers/openers { open_board }
import ../helpers/pixels { Seen, colors_at, paint_of, seen_as }
import ../levels/catalog { levels }
import ../levels/one_bounce { first_bend }
import ../levels/two_bounces { off_the_rail }
import ../rules/board { Board }
import ../rules/geometry { Point, distance, distance_to_segment, heading }
import ../rules/samples { distance_to_curve, solved, with_pegs }
import ../rules/shot { Outcome, Shot }
import ./dashes { dashes_of }

with test_tabs

// At twice the sharpness, even a thin line fills the pixel at its middle.
fn open_sharply(board: Board) -> BrowserTab {
  tab = open_board(board)
  tab.resize(1280, 800, pixel_ratio: 2.0)
  tab.reload()
  tab
}

fn is_near_path(spot: Point, shots: [Shot]) -> Bool {
  shots.any(shot => {
    reach = if shot.scores() { 6.0 } else { 1.5 }
    shot.legs.any(leg => distance_to_segment(spot, leg.ray.from, leg.end()) < reach)
  })
}

// Leaves out the spots that a cue or a peg covers.
fn uncovered(board: Board, spots: [Point]) -> List<Point> {
  covers = board.shots.map(shot => shot.legs[0].ray.from)
    + board.level.pegs().map(peg => board.handle(peg))
  spots.filter(spot => covers.all(cover => distance(spot, cover) > 20.0))
}

// All the spots look like this, unless something is painted over them, and at least one is in view.
fn expect_to_see(tab: BrowserTab, board: Board, wanted: Seen, spots: [Point], paths_over: [Shot]) {
  chalked = conics_found(board)
  in_view = uncovered(board, spots).filter(
    spot => not is_near_path(spot, paths_over)
      and chalked.all(it => distance_to_curve(spot, it) > 3.0)
  )
  expect not in_view.is_empty()
  for color in colors_at(tab, in_view) { expect seen_as(color) == wanted }
}

fn ring(center: Point, radius: F64) -> List<Point> {
  List.filled_by(24, i => center + heading(F64(i) * 15.0) * radius)
}

fn expect_furniture(tab: BrowserTab, board: Board) {
  // The rubber begins a ball's radius beyond the curve that balls bounce off, and is 11 thick.
  for i, curve in board.table.outline.curves {
    if not board.level.is_flexible(i) { continue }
    for (depth, wanted) in [(5.0, Seen.cloth), (9.0, :rubber), (16.0, :rubber), (21.0, :wood)] {
      spots =
        [0.15, 0.3, 0.5, 0.7, 0.85].map(t => curve.at(t) - curve.tangent(t).perpendicular() * depth)
      expect_to_see(tab, board, wanted, spots, board.shots)
    }
  }

  for pocket in board.level.pockets {
    rim = ring(pocket.disc.center, pocket.disc.radius + 1.5)
    others = board.shots.filter(shot => shot.color != pocket.color)
    expect_to_see(tab, board, paint_of(pocket.color), rim, others)
  }

  for post in board.level.posts {
    expect_to_see(tab, board, :white, [post.center + heading(-135) * (post.radius * 0.8)], [])
  }

  for pillar in board.level.pillars {
    expect colors_at(tab, ring(pillar.center, pillar.radius - 2.0)).all(it => it.a == 255)
  }
}

fn expect_solid_paths(tab: BrowserTab, board: Board) {
  for shot in board.shots {
    others = board.shots.filter(other => other.color != shot.color)
    for leg in shot.legs {
      // No run of dashes could cover all of these.
      travels = [0.1, 0.5, 0.9].flat_map(
        share => [0.0, 4.0, 8.0].map(step => (leg.length - 8.0) * share + step)
      )
      expect_to_see(tab, board, paint_of(shot.color), travels.map(it => leg.ray.at(it)), others)
    }
  }
}

fn expect_chalked_curves(tab: BrowserTab, board: Board) {
  for curve in conics_found(board) {
    spots = ring(Point.zero(), 1).filter_map(direction => curve.point_toward(direction))
    in_view = uncovered(board, spots).filter(spot => 5.0 < spot.x < 995.0 and 45.0 < spot.y < 655.0)
    expect in_view.size >= 3
    for color in colors_at(tab, in_view) { expect seen_as(color) == :white }
  }
}

test "every won table is painted with its cushion, its pockets, all its paths and its curves" {
  set_time_limit(5m)
  board = solved(levels[each(0..levels.size)])
  tab = open_sharply(board)
  expect_furniture(tab, board)
  expect_solid_paths(tab, board)
  expect_chalked_curves(tab, board)
}

fn boards_with_misses() -> List<Board> {
  levels.map(level => Board(level)) + [with_pegs(off_the_rail, [-105, -20, -110])]
}

test "the boards that are read for dashes have every kind of miss" {
  shots = boards_with_misses().flat_map(board => board.shots)
  for outcome in Outcome.all { expect shots.map(shot => shot.outcome).has(outcome) }
}

fn has_ink(color: TestColor) -> Bool { max(color.r, color.b) > 100 }

// The middles of a shot's gaps that are clear of other paths, and of the marks where legs end.
fn gaps_in_view(board: Board, shot: Int) -> List<Point> {
  others = board.shots[..shot] + board.shots[shot + 1..]
  marks = board.shots.flat_map(it => it.legs.map(leg => leg.end()))
  middles = uncovered(board, dashes_of(board.shots[shot]).map(dash => dash.from.mix(dash.to, 1.5)))
  middles.filter(
    spot => not is_near_path(spot, others) and marks.all(it => distance(spot, it) > 8.0)
  )
}

test "every miss is painted in dashes, whatever is wrong with it" {
  set_time_limit(5m)
  board = each(boards_with_misses())
  tab = open_sharply(board)
  var hidden = 0
  for i, shot in board.shots {
    if shot.scores() { continue }
    some_dashes = dashes_of(shot).chunks(8).map(run => run[0])
    on_dashes = uncovered(board, some_dashes.map(dash => dash.from.mix(dash.to, 0.5)))
    expect not on_dashes.is_empty() and colors_at(tab, on_dashes).all(has_ink)

    in_gaps = gaps_in_view(board, i)
    if in_gaps.is_empty() {
      hidden += 1
    } else {
      // It may cross a few of them itself.
      expect colors_at(tab, in_gaps).count(has_ink) * 2 < in_gaps.size
    }
  }

  // Two of these run along one line, and cover each other.
  expect hidden == if board.level.name == "Cat's Cradle" { 2 } else { 0 }
}

test "the hint chalks a cushion that wins" {
  set_time_limit(2m)
  tab = open_sharply(Board(first_bend))
  for curve in solved(first_bend).table.outline.curves[..2] {
    spots = List.filled_by(40, i => curve.at(0.3 + F64(i) / 100.0))
    expect not colors_at(tab, spots).map(seen_as).has(:white)
    tab.click("Hint")

    // Its dashes cover two thirds of it.
    expect 20 < colors_at(tab, spots).count(color => seen_as(color) == :white) < 33
    tab.click("Hint")
  }
}
