import ../rules/board { Board }

test "every level starts unsolved, and can be bent to its answer" {
  level = levels[each(0..levels.size)]
  var board = Board(level)
  expect not board.is_solved()
  expect board.bend_toward(level.answer()) is none
  expect board.bends == level.answer() and board.is_solved()
}
