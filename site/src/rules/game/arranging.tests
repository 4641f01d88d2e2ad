// A game on a table of the player's own.
import random
import ../../levels/catalog { levels }
import ../../levels/one_bounce { first_bend }
import ../geometry { point }
import ../random_tables { random_change }
import ../samples { low_road, peg_at, placed, solved }
import ../shot { Outcome }

const fan = 0
const pocket = 1
const added = 2

fn won_low_road() -> Game {
  Game.own(first_bend, low_road(), peg_at(135)) else panic("Low Road keeps the rules")
}

fn after(changes: [Change]) -> Game {
  var game = won_low_road()
  for change in changes {
    game.rearrange(change)
    expect game.refusal is none
  }

  game
}

test "a post is added, kept off the pocket and the unbent cushion, removed and brought back" {
  var game = after([:add(:post), :set(added, :y, 400)])
  expect game.board.score() == 4 and game.selected_piece == added
  game.rearrange(:shift(added, 130, 120))
  expect game.refusal == :overlap(:post, :pocket(:amber))
  game.rearrange(:set(added, :y, 230))
  expect game.refusal == :unbent_cushion
  game.rearrange(:remove(added))
  expect game.board.score() == 7 and game.selected_piece is none and game.refusal is none
  game.undo()
  expect game.board.score() == 4
  expect game.arrangement?.pieces == low_road().pieces + [placed(:post, 500, 400, 20)]
}

test "the shots follow a fan's size and color, and the number of bounces" {
  (change, count, outcome) = each(
    (Change.set(fan, :size, 24), 24, Outcome.scores),
    (Change.bounces(2), 7, Outcome.drops_early),
    (Change.recolor(fan, :blue), 7, Outcome.wrong_pocket),
  )
  expect after([change]).board.shots.map(shot => shot.outcome) == List.filled(count, outcome)
}

test "a new pillar stops the peg" {
  var game =
    after([:add(:pillar), :set(added, :y, 60), :set(added, :x, 500), :set(added, :size, 46)])
  expect game.board.score() == 7
  game.nudge(1, 12)
  expect game.board.bends == peg_at(147)
  game.nudge(1, 2)
  expect game.board.bends[1] < 149
}

test "a change that breaks a rule is refused with the reason, and is no step" {
  (change, refusal) = each(
    (Change.set(fan, :size, 25), Refusal.wrong_size(low_road().pieces[fan].kind)),
    (Change.set(fan, :size, -1), Refusal.wrong_size(low_road().pieces[fan].kind)),
    (Change.set(pocket, :size, 41), Refusal.wrong_size(:pocket(:amber))),
    (Change.add(:pocket(:amber)), Refusal.too_many(:pocket(:amber))),
    (Change.remove(fan), Refusal.no_fan),
    (Change.bounces(4), Refusal.bounces),
  )
  var game = won_low_road()
  game.rearrange(change)
  expect game.refusal == refusal and game.arrangement == low_road() and not game.can_undo()
}

test "a change ends a roll, though the table is still won, and Reset only unbends" {
  var game = won_low_road()
  game.shoot()
  game.rearrange(:set(pocket, :size, 30))
  expect game.is_won() and not game.is_rolling()
  game.reset()
  expect game.board.bends == peg_at(0) and game.board.level.pockets[0].disc.radius == 30.0
}

test "going back to a win moves no piece, so the count may fall short" {
  var game = won_low_road()
  game.reset()
  game.rearrange(:set(pocket, :x, 660))
  pieces = copy game.arrangement
  game.return_to(peg_at(135))
  expect game.board.bends == peg_at(135) and game.board.score() == 4
  expect game.arrangement == pieces
}

test "a pillar in a win's way is named, and nothing moves until it's gone" {
  var game = won_low_road()
  game.reset()
  game.rearrange(:add(:pillar))
  game.rearrange(:set(added, :y, 120))
  game.rearrange(:set(added, :x, 500))
  before = game.settled()
  expect game.return_to(peg_at(135))?.center == point(500, 120)
  expect game.settled() == before and game.obstacle?.center == point(500, 120)

  // The refusal was no step, so this takes back the pillar's last move.
  game.undo()
  expect game.arrangement != before.arrangement
  game.rearrange(:remove(added))
  game.return_to(peg_at(135))
  expect game.is_won() and game.obstacle is none
}

fn carrying_pocket() -> Game {
  var game = won_low_road()
  game.pick_up(1, point(640, 550), 5)
  game.drag(1, point(600.4, 500))
  game
}

fn pocket_spot(game: Game) -> Point { game.board.level.pockets[0].disc.center }

test "a dragged piece stays at its last allowed spot, and its whole drag is one step" {
  var game = carrying_pocket()
  expect pocket_spot(game) == point(590, 510) and game.board.score() < 7
  game.drag(1, point(380, 550))
  expect pocket_spot(game) == point(590, 510) and game.refusal is some(:overlap(_, _))
  game.drag(1, point(60, 550), is_fine: true)
  expect pocket_spot(game) == point(290, 560) and game.refusal is none
  game.drag(1, point(60, 650))
  game.lift(1)
  expect pocket_spot(game) == point(290, 560) and game.refusal == :cushion
  game.undo()
  expect game.arrangement == low_road() and not game.can_undo()
}

test "nothing disturbs a piece's drag, and dropping it puts the piece back" {
  var game = carrying_pocket()
  game.pick_up(2, point(370, 560), 20)
  game.press(2, game.board.handle(1), 20)
  game.drag(2, point(300, 400))
  game.lift(2)
  game.select(fan)
  game.rearrange(:remove(pocket))
  game.nudge(1, 5)
  game.reset()
  game.return_to(peg_at(140))
  game.shoot()
  expect pocket_spot(game) == point(590, 510) and game.selected_piece == pocket
  expect game.is_dragging() and game.settled() == won_low_road().settled()
  game.cancel()
  expect game.board == won_low_road().board and not game.can_undo() and not game.is_rolling()
}

test "a press selects the nearest piece in reach, or none, and is no step" {
  var game = after([:set(pocket, :x, 410)])
  (x, selected) = each((345.0, some(fan)), (378.0, fan), (385.0, pocket), (445.0, none))
  game.pick_up(1, point(x, 560), 30)
  game.lift(1)
  expect game.selected_piece == selected
  game.undo()
  expect game.arrangement == low_road()
}

test "each shift of a piece is a step, and the history keeps the last 1,000" {
  set_time_limit(2m)
  var game = after(List.filled_by(1001, i => Change.shift(pocket, i32([1, -1][i % 2]), 0)))
  var steps = 0
  while game.can_undo() {
    game.undo()
    steps += 1
  }

  expect steps == 1000 and pocket_spot(game) == point(631, 560)
}

test "a level can't be arranged" {
  var game = Game(solved(first_bend))
  game.rearrange(:add(:post))
  game.pick_up(1, point(630, 480), 20)
  game.drag(1, point(600, 450))
  expect game.board.level == first_bend and not game.can_undo()
}

test "changes and bends share one history, in which each is one step" (seed: u32) {
  set_time_limit(5m)
  level = levels[Int(seed) % levels.size]
  var rng = random.new(seed)
  var game =
    Game.own(level, Arrangement.of(level), level.answer()) else panic("a level keeps the rules")
  var setups: List<Setup> = [game.settled()], current = 0
  for _ in 0..20 {
    choice = rng.below(8)
    match choice {
      0 | 1 => game.undo()
      2 => game.redo()
      3 => game.reset()
      4 => pull_peg(edit game, level.pegs()[rng.below(level.pegs().size)], rng.between(-90, 90))
      else => game.rearrange(random_change(edit rng, game.arrangement else panic("it's my own")))
    }

    if choice <= 2 {
      current = (current + if choice == 2 { 1 } else { -1 }).clamp(0, setups.size - 1)
    } else if game.settled() != setups[current] {
      current += 1
      setups = setups[..current] + [game.settled()]
    }

    expect game.settled() == setups[current] and game.can_undo() == (current > 0)
    expect game.can_redo() == (current + 1 < setups.size)
  }
}

fn pull_peg(edit game: Game, peg: Int, bend: Int) {
  game.press(1, game.board.handle(peg), 20)
  game.drag(1, game.board.level.knots[peg].handle(bend))
  game.lift(1)
}
