import ../rules/board { Board }
import ../rules/geometry { distance }
import ../rules/shot { ball_radius }

test "every level starts unsolved, and can be bent to its answer" {
  level = levels[each(0..levels.size)]
  var board = Board(level)
  expect not board.is_solved()
  expect board.bend_toward(level.answer()) is none
  expect board.bends == level.answer() and board.is_solved()
}

test "no level asks for a peg to be in one exact place" {
  level = levels[each(0..levels.size)]
  for peg in level.pegs() {
    for slip in [-1, 1] {
      var bends = level.answer()
      bends[peg] += slip
      expect Board.shaped(level, bends)?.is_solved() == true
    }
  }
}

// The outline is linear in the bends, so it reaches furthest when every peg is at an end of its
// track.
test "no table can be bent out of the room" {
  level = levels[each(0..levels.size)]
  for choice in 0..2.pow(level.pegs().size) {
    var bends = level.unbent()
    for i, peg in level.pegs() {
      bends[peg] = if (choice >> i) % 2 == 0 { level.knots[peg].low } else { level.knots[peg].high }
    }

    for spot in level.outline(bends).polygon().corners {
      expect 36.0 <= spot.x <= 964.0 and 36.0 <= spot.y <= 664.0
    }
  }
}

test "every peg is wholly in the room at both ends of its track" {
  for knot in levels.flat_map(level => level.knots).filter(knot => knot.is_peg()) {
    for spot in [knot.handle(knot.low), knot.handle(knot.high)] {
      expect 13.0 <= spot.x <= 987.0 and 13.0 <= spot.y <= 687.0
    }
  }
}

test "no two levels have the same name, under which they'd share a medal" {
  expect Set.of(levels.map(level => level.name)).size == levels.size
}

// A disc's entry is only found from outside it.
test "no cue is in a pocket or against a post, and none of those overlap" {
  level = levels[each(0..levels.size)]
  discs =
    level.pockets.map(pocket => pocket.disc) + level.posts.map(post => post.grown(ball_radius))
  for i, one in discs {
    expect level.balls().all(ball => distance(ball.ray.from, one.center) > one.radius)
    expect discs[..i].all(other => distance(other.center, one.center) > other.radius + one.radius)
  }
}
