import ./geometry { disc, point }
import ./level { Level }
import ./samples { square, two_stretches }

const mouse = 1
const finger = 2

// The square's peg has its handle at (200, -27).
fn holding_peg() -> Game {
  var game = Game(Board(square(pillars: [disc(200, -150, 10)])))
  game.press(mouse, point(205, -20), 20)
  game
}

test "a peg moves as far as the pointer does along its track, with no jump" {
  var game = holding_peg()
  game.drag(mouse, point(300, -32))
  expect game.board.bends[0] == 12
  game.drag(mouse, point(300, -52), is_fine: true)
  expect game.board.bends[0] == 17
}

test "a whole drag is one step to undo and redo" {
  var game = holding_peg()
  game.drag(mouse, point(205, -25))
  game.drag(mouse, point(205, -30))
  game.lift(mouse)
  game.undo()
  expect game.board.bends[0] == 0 and not game.can_undo()
  game.redo()
  expect game.board.bends[0] == 10 and not game.can_redo()
}

test "a press that moves nothing leaves nothing to undo" {
  var game = holding_peg()
  game.lift(mouse)
  expect not game.can_undo() and not game.is_bending()
}

test "a canceled drag puts the cushion back, and its pointer does no more" {
  var game = holding_peg()
  game.drag(mouse, point(205, -30))
  game.cancel()
  game.drag(mouse, point(205, -40))
  game.lift(mouse)
  expect game.board.bends[0] == 0 and not game.can_undo()
}

test "a second pointer, or a command, doesn't disturb a drag" {
  var game = holding_peg()
  game.drag(mouse, point(205, -30))
  game.press(finger, point(200, -37), 20)
  game.drag(finger, point(200, -90))
  game.lift(finger)
  game.reset()
  game.undo()
  expect game.board.bends[0] == 10 and game.is_bending()
}

test "an obstacle is named for as long as it holds the cushion back" {
  var game = holding_peg()
  game.drag(mouse, point(205, -200))
  expect game.obstacle == disc(200, -150, 10) and game.board.bends[0] == 104
  game.drag(mouse, point(205, -100))
  expect game.obstacle is none and game.board.bends[0] == 80
}

test "a stretch that's slid against an obstacle keeps its shape" {
  var game = Game(Board(Level { ..two_stretches(), pillars: [disc(200, -100, 10)] }))
  game.press(mouse, point(100, -27), 20)
  game.drag(mouse, point(100, -120))
  expect game.board.bends[..3] == [54, 54, 54]
}

test "a reset can be undone" {
  var game = holding_peg()
  game.drag(mouse, point(205, -30))
  game.lift(mouse)
  game.reset()
  expect game.board.bends[0] == 0 and not game.can_reset()
  game.undo()
  expect game.board.bends[0] == 10
}

test "letting go of a solved cushion wins, and releases the balls" {
  var game = holding_peg()
  game.drag(mouse, point(205, -50))
  game.shoot()
  expect game.board.is_solved() and not game.is_won() and not game.is_rolling()
  game.lift(mouse)
  expect game.is_won() and game.is_rolling()
  game.pass_time(60)
  expect game.is_won() and not game.is_rolling()
}

test "changing the cushion calls off a roll" {
  var game = holding_peg()
  game.drag(mouse, point(205, -50))
  game.lift(mouse)
  game.undo()
  expect not game.is_rolling()
  game.shoot()
  game.press(mouse, point(200, -27), 20)
  expect not game.is_rolling()
}

test "nudges are one step until something else changes the cushion" {
  var game = Game(Board(square()))
  game.nudge(0, 1)
  game.nudge(0, 1)
  game.undo()
  game.nudge(0, 5)
  expect game.board.bends[0] == 5 and not game.can_redo()
  game.undo()
  expect game.board.bends[0] == 0 and not game.can_undo()
}

test "going back to a win ends the roll and a run of nudges, and releases no balls" {
  var game = Game(Board(square()))
  game.nudge(0, 5)
  game.shoot()
  game.return_to([30, 0, 0, 0, 0])
  expect game.is_won() and not game.is_rolling()
  game.nudge(0, -20)
  for bend in [30, 5, 0] {
    game.undo()
    expect game.board.bends[0] == bend
  }
}

test "there's no going back to the shape that it has, or to one that's off the tracks" {
  var game = Game(Board(square()))
  win = each<List<Int>>([0, 0, 0, 0, 0], [], [30], [201, 0, 0, 0, 0], [30, 1, 0, 0, 0])
  game.shoot()
  game.return_to(win)
  expect not game.can_return_to(win) and not game.can_undo() and game.is_rolling()
}

type Move =
  | press(Bool, u8, i8)
  | drag(Bool, u8, i8)
  | lift(Bool)
  | nudge(i8)
  | cancel
  | reset
  | return_to(i8)
  | undo
  | redo
  | shoot
  | tick

fn make(edit game: Game, move: Move) {
  match move {
    :press(is_mouse, x, y) => game.press(pointer_of(is_mouse), point(F64(x), F64(y)), 80)
    :drag(is_mouse, x, y) => game.drag(pointer_of(is_mouse), point(F64(x), F64(y)))
    :lift(is_mouse) => game.lift(pointer_of(is_mouse))
    :nudge(step) => game.nudge(0, Int(step))
    :cancel => game.cancel()
    :reset => game.reset()
    :return_to(bend) => game.return_to(first_peg_at(game.board.level, bend))
    :undo => game.undo()
    :redo => game.redo()
    :shoot => game.shoot()
    :tick => game.pass_time(0.1)
  }
}

fn first_peg_at(level: Level, bend: Int) -> List<Int> { [bend] + level.unbent()[1..] }

fn pointer_of(is_mouse: Bool) -> Int {
  if is_mouse { mouse } else { finger }
}

test "no path changes under a rolling ball, and undo always leads back to the start" (
  moves: List<Move>,
) {
  var game = Game(Board(square(pillars: [disc(200, -150, 10)])))
  for move in moves {
    before = copy game.board.shots
    make(edit game, move)
    if game.phase is :rolling(seconds) and seconds > 0.0 { expect game.board.shots == before }
  }

  game.cancel()
  while game.can_undo() { game.undo() }
  expect game.board.bends[0] == 0
}

test "undo leads back through every win that was made on the way" (moves: List<Move>) {
  var game = Game(Board(square())), wins = List<List<Int>>()
  for move in moves.filter(move => move != :undo) {
    make(edit game, move)
    if game.is_won() { wins.push(game.board.bends) }
  }

  game.cancel()
  for win in wins.reversed() {
    while game.board.bends != win and game.can_undo() { game.undo() }
    expect game.board.bends == win
  }
}

test "undo, redo, reset and cancel agree with a plain list of the shapes" (moves: List<Move>) {
  level = Level { ..two_stretches(), pillars: [disc(200, -100, 10)], posts: [disc(60, 70, 10)] }
  var game = Game(Board(level))
  var shapes: List<List<Int>> = [level.unbent()], current = 0, is_nudging = false
  for move in moves {
    was_bending = game.is_bending()
    make(edit game, move)
    shape = match move {
      :reset => level.unbent()
      :return_to(bend) if level.allows(first_peg_at(level, bend)) => first_peg_at(level, bend)
      :return_to(_) => copy shapes[current]
      else => copy game.board.bends
    }

    is_new = shape != shapes[current] and not game.is_bending()
    match move {
      :undo if not was_bending and current > 0 => (current, is_nudging) = (current - 1, false)
      :redo if not was_bending and current + 1 < shapes.size => current += 1
      :nudge(_) if is_new and is_nudging => shapes[current] = shape
      :nudge(_) | :lift(_) | :reset | :return_to(_) if is_new => {
        current += 1
        shapes.truncate(current)
        shapes.push(shape)
        is_nudging = move is :nudge(_) and not game.is_won()
      }
      :cancel if was_bending => is_nudging = false
      else => {}
    }

    expect game.settled_bends() == shapes[current]
    expect game.can_undo() == (current > 0 and not game.is_bending())
    expect game.can_redo() == (current + 1 < shapes.size and not game.is_bending())
  }
}

test "nudges to two pegs are two steps" {
  var game = Game(Board(two_stretches()))
  game.nudge(0, 3)
  game.nudge(1, 4)
  game.undo()
  expect game.board.bends[..2] == [3, 0]
}
