import ./geometry { disc }
import ./samples { square }

test "bending the cushion moves the shots" {
  var board = Board(square())
  expect board.score() == 1 and not board.is_solved()

  // A parabola that rises 30 over a half width of 200 has its focus 333 below its top.
  expect board.bend_toward([30, 0, 0, 0, 0]) is none
  expect board.score() == 3 and board.is_solved()
}

test "a peg stops at the end of its track, and a corner doesn't move" {
  var board = Board(square())
  expect board.bend_toward([999, 5, -5, 0, 0]) is none
  expect board.bends == [200, 0, 0, 0, 0]
}

test "the cushion stops short of a post, and can't jump over it" {
  var board = Board(square(posts: [disc(200, 60, 10)]))
  expect board.bend_toward([each(-50, -150), 0, 0, 0, 0]) == disc(200, 60, 10)
  expect board.bends[0] == -44
}

test "the rail stops against a pillar, and can't swallow it" {
  var board = Board(square(pillars: [disc(200, -80, 10)]))
  expect board.bend_toward([each(50, 200), 0, 0, 0, 0]) == disc(200, -80, 10)
  expect board.bends[0] == 34
}

test "the cushion stops short of a cue" {
  var board = Board(square())
  expect board.bend_toward([-350, 0, 0, 0, 0]) == disc(200, 200, 7)
  expect board.bends[0] == -187
}

test "the cushion stops short of a pocket" {
  pockets = square().pockets + [shot.Pocket { color: :blue, disc: disc(200, 80, 20) }]
  var board = Board(Level { ..square(), pockets })
  expect board.bend_toward([-150, 0, 0, 0, 0]) == disc(200, 80, 20)
  expect board.bends[0] == -54
}

test "a shape that's off its tracks, or for another level, is refused" {
  expect Board.shaped(square(), [201, 0, 0, 0, 0]) is none
  expect Board.shaped(square(), [0, 0]) is none
}
