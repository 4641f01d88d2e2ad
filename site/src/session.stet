// What the page knows, and the only ways to change it.
import storage
import ./levels/catalog { levels }
import ./rules/game { Game }
import ./rules/geometry { Point }
import ./rules/level { Level }
import ./rules/progress { Medal, Progress }
import ./sound

live saved = storage.slot("progress", Progress {}, on.outside_change: follow_other_tab())

pub var level_index = levels.find_where(level => level.name == @saved.value.last_opened) else 0
pub var play = Game(@saved.value.resume(levels[@level_index]))
pub var shows_hint = false
pub var drags_finely = false

pub live can_advance = @play.is_won() and @level_index + 1 < levels.size

pub fn medal(level: Level) -> Medal { @saved.value.medal(level) }

pub fn open_level(index: Int) {
  if index == @level_index { return }
  @level_index = index
  @play = Game(@saved.value.resume(levels[index]))
  @shows_hint = false
  @saved.change(it => it.last_opened = levels[index].name)
}

// Otherwise the next move or undo here would save an old shape over the other tab's.
fn follow_other_tab() {
  board = @saved.value.saved_board(@play.board.level) else return
  if board.bends != @play.settled_bends() { @play = Game(board) }
}

pub fn advance() {
  if @can_advance { open_level(@level_index + 1) }
}

pub fn toggle_fine() { @drags_finely = not @drags_finely }

pub fn toggle_hint() {
  if @play.is_won() { return }
  @shows_hint = not @shows_hint
  name = levels[@level_index].name
  @saved.change(it => it.remember_hint(name))
}

// Every move goes through here, so that a shape is saved as soon as it's settled.
fn make_move(move: fn(edit Game)) {
  before = @play.settled_bends()
  score = @play.board.score()
  move(edit @play)
  if @play.board.score() > score { sound.chime(@play.board.score(), @play.board.shots.size) }
  if @play.settled_bends() == before { return }
  board = copy @play.board
  @saved.change(it => it.remember(board))
}

pub fn press(pointer: Int, at: Point, reach: F64) { make_move(it => it.press(pointer, at, reach)) }

pub fn drag(pointer: Int, to: Point, is_fine: Bool) {
  if @play.is_bending() { make_move(it => it.drag(pointer, to, is_fine: is_fine)) }
}

pub fn lift(pointer: Int) { make_move(it => it.lift(pointer)) }
pub fn cancel() { make_move(it => it.cancel()) }
pub fn nudge(peg: Int, step: Int) { make_move(it => it.nudge(peg, step)) }
pub fn undo() { make_move(it => it.undo()) }
pub fn redo() { make_move(it => it.redo()) }
pub fn reset() { make_move(it => it.reset()) }
pub fn shoot() { make_move(it => it.shoot()) }

task roll_balls {
  run while @play.is_rolling()

  var last_frame = await Window.next_frame()
  loop {
    now = await Window.next_frame()

    // A hidden tab gets no frames, and shouldn't miss the show.
    seconds = min(now - last_frame, 250.0) / 1000.0
    if @play.phase is :rolling(so_far) { sound.play_roll(@play.board, so_far, so_far + seconds) }
    @play.pass_time(seconds)
    last_frame = now
  }
}
