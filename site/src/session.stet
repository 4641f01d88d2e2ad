// What the page knows, and the only ways to change it.
import page
import ./levels/catalog { levels }
import ./rules/board { Board }
import ./rules/change { Change }
import ./rules/game { Game }
import ./rules/geometry { Point }
import ./rules/grip { Grip }
import ./rules/piece { Field }
import ./rules/progress { Record }
import ./saves/choice { Choice }
import ./saves/opened
import ./saves/saves
import ./sound
import ./tables/design { Design }
import ./tables/link { code_for }
import ./tables/shelf { Kept }

pub var play = saved_game()
pub var shows_hint = false
pub var drags_finely = false
pub var is_arranging = false

pub live kept_table: Kept? = if opened.current is :table(id) {
  saves.shelf.tables.get(id)
} else {
  none
}

pub live name = @kept_table?.design().name else @play.board.level.name
pub live is_own = @play.arrangement is not none

pub live can_advance =
  @play.is_won() and opened.current is :level(index) and index + 1 < levels.size

// It comes straight from the saves, so that tabs share it.
live last_win = saves.last_win(opened.current)
pub live can_return_to_win = @last_win is some(win) and @play.can_return_to(win)

fn saved_game() -> Game {
  saves.resume(opened.current) else panic("a table is checked before it's opened")
}

fn start_afresh() {
  @play = saved_game()
  @shows_hint = false
  @is_arranging = false
}

// Choosing what's open already leaves its game alone, but still counts as opening it.
pub fn open(choice: Choice) {
  was_open = choice == opened.current
  opened.choose(choice)
  if not was_open { start_afresh() }
}

fn leave_table() {
  opened.go_back_to_level()
  start_afresh()
}

// Returns false if its save is damaged.
pub fn open_table(id: Str) -> Bool {
  if saves.shelf.resume(id) is none { return false }
  open(:table(id))
  true
}

// A shared table's id is its link's code, so only the same link resumes it. Returns false if it's
// there already, and its save is damaged.
pub fn open_shared(design: Design) -> Bool {
  id = code_for(design) catch _ { panic("a link only gives a table that can be shared") }
  saves.add_table(id, :shared(design, Record {}))
  open_table(id)
}

// Copies what's open.
pub fn make_table() {
  cancel()
  make_from(@kept_table?.design().original else copy @play.board.level.name, copy @play.board)
}

// Returns false if its save is damaged.
pub fn copy_table(id: Str) -> Bool {
  kept = copy saves.shelf.tables.get(id) else return false
  game = kept.resume() else return false
  make_from(kept.design().original, game.board)
  true
}

fn make_from(original: Str, board: Board) {
  id = page.uuid()
  saves.add_table(id, :own(Design.of(saves.shelf.unused_name(), original, board), none))
  open(:table(id))
  @is_arranging = true
}

pub fn delete_table(id: Str) {
  if opened.current == :table(id) {
    leave_table()
    opened.forget_last_table()
  }

  saves.delete_table(id)
}

// These two keep the next move or undo here from saving an old shape over another tab's. A level
// whose save is gone or damaged stays as it's shown, but such a table has to be left.
task take_other_tabs_cushion {
  run while saves.levels_heard > 0
  restart on saves.levels_heard

  :level(index) = opened.current else return
  theirs = saves.progress.saved_board(levels[index]) else return
  if theirs.bends != @play.settled_bends() { @play = Game(theirs) }
}

task resume_or_leave_table {
  run while saves.tables_heard > 0
  restart on saves.tables_heard

  :table(id) = opened.current else return
  theirs = saves.shelf.resume(id) else return leave_table()
  if theirs.settled() != @play.settled() { @play = theirs }
}

pub fn advance() {
  if @can_advance and opened.current is :level(index) { open(:level(index + 1)) }
}

pub fn toggle_fine() { @drags_finely = not @drags_finely }

pub fn toggle_arranging() {
  if not @is_own { return }
  cancel()
  select(none)
  @is_arranging = not @is_arranging
}

pub fn toggle_hint() {
  if @play.is_won() or @is_own { return }
  @shows_hint = not @shows_hint
  saves.remember_hint(opened.current)
}

// Every move goes through here, so that a shape is saved as soon as it's settled.
fn make_move(move: fn(edit Game)) {
  before = @play.settled()
  score = @play.board.score()
  move(edit @play)
  if @play.board.score() > score { sound.chime(@play.board.score(), @play.board.shots.size) }
  if @play.settled() == before { return }

  // Any save that failed is tried again with the next move.
  opened.retry_failed_save()
  saves.remember(opened.current, @play.board, @play.arrangement)
}

// While arranging, a piece comes before a peg, and a press that misses both draws no line.
pub fn press(pointer: Int, at: Point, reach: F64) {
  if @is_arranging {
    make_move(it => it.pick_up(pointer, at, reach))
    if Grip.at(@play.board, at, reach) is none { return }
  }

  make_move(it => it.press(pointer, at, reach))
}

pub fn drag(pointer: Int, to: Point, is_fine: Bool) {
  if @play.is_dragging() { make_move(it => it.drag(pointer, to, is_fine: is_fine)) }
}

pub fn lift(pointer: Int) { make_move(it => it.lift(pointer)) }
pub fn cancel() { make_move(it => it.cancel()) }
pub fn nudge(peg: Int, step: Int) { make_move(it => it.nudge(peg, step)) }
pub fn undo() { make_move(it => it.undo()) }
pub fn redo() { make_move(it => it.redo()) }
pub fn reset() { make_move(it => it.reset()) }
pub fn shoot() { make_move(it => it.shoot()) }
pub fn select(piece: Int?) { make_move(it => it.select(piece)) }
pub fn rearrange(change: Change) { make_move(it => it.rearrange(change)) }

pub fn return_to_win() {
  if copy @last_win is some(win) { make_move(it => it.return_to(win)) }
}

pub fn type_number(piece: Int, field: Field, typed: Str) {
  make_move(it => it.type_number(piece, field, typed))
}

pub fn remove_selected() {
  if @play.selected_piece is some(piece) { rearrange(:remove(piece)) }
}

task roll_balls {
  run while @play.is_rolling()

  var last_frame = await Window.next_frame()
  loop {
    now = await Window.next_frame()

    // A hidden tab gets no frames, and shouldn't miss the show.
    seconds = min(now - last_frame, 250.0) / 1000.0
    if @play.phase is :rolling(so_far) { sound.play_roll(@play.board, so_far, so_far + seconds) }
    @play.pass_time(seconds)
    last_frame = now
  }
}
