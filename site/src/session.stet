// What the page knows, and the only ways to change it.
import page
import storage
import ./levels/catalog { levels }
import ./rules/board { Board }
import ./rules/change { Change }
import ./rules/game { Game }
import ./rules/geometry { Point }
import ./rules/grip { Grip }
import ./rules/level { Level }
import ./rules/piece { Field }
import ./rules/progress { Medal, Record }
import ./saves/saves { Opened, all_saves }
import ./sound
import ./tables/design { Design }
import ./tables/link { code_for }
import ./tables/shelf { Kept }

live saved =
  all_saves(on.levels_change: follow_other_tab(), on.tables_change: follow_other_tabs_tables())

live last_opened = storage.slot("opened", @saved.opened_in_older_save)

// A reload keeps what this tab had open, and a new tab starts on what was opened last in any.
live open_here = storage.slot<Opened?>("open", none, area: :session, shows_notice: false)
live start = @open_here.value else @last_opened.value

// One of My tables is open, or else the latest level.
var latest_level = levels.find_where(level => level.name == @start.level_name) else 0
pub var table_id = first_table()
pub var play = saved_game()
pub var shows_hint = false
pub var drags_finely = false
pub var is_arranging = false

pub live tables = @saved.shelf.tables
pub live kept_table: Kept? = if @table_id is some(id) { @tables.get(id) } else { none }
pub live level_index: Int? = if @table_id is none { @latest_level } else { none }
pub live name = @kept_table?.design().name else @play.board.level.name
pub live is_own = @play.arrangement is not none
pub live can_advance = @play.is_won() and @level_index is some(index) and index + 1 < levels.size

// It comes straight from the saves, so that tabs share it.
live last_win = match @table_id {
  some(id) => @saved.shelf.last_win(id)
  none => @saved.progress.last_win(levels[@latest_level])
}

pub live can_return_to_win = @last_win is some(win) and @play.can_return_to(win)

pub fn medal(level: Level) -> Medal { @saved.progress.medal(level) }

fn first_table() -> Text? {
  id = try @start.table_id
  if @saved.shelf.resume(id) is none { none } else { id }
}

task remember_what_is_open {
  restart on @latest_level, @table_id

  @open_here.set(Opened { level_name: levels[@latest_level].name, table_id: @table_id })
}

fn saved_game() -> Game {
  id = @table_id else return Game(@saved.progress.resume(levels[@latest_level]))
  @saved.shelf.resume(id) else panic("a table is checked before it's opened")
}

fn show(id: Text?) {
  @table_id = id
  @play = saved_game()
  @shows_hint = false
  @is_arranging = false
}

// Choosing what's open already leaves its game alone, but still counts as opening it.
fn switch_to(id: Text?) {
  if @table_id != id { show(id) }
  @last_opened.change(it => it.table_id = copy id)
}

pub fn open_level(index: Int) {
  if index != @level_index {
    @latest_level = index
    show(none)
  }

  @last_opened.set(Opened { level_name: levels[index].name, table_id: none })
}

// Returns false if its save is damaged.
pub fn open_table(id: Str) -> Bool {
  if @saved.shelf.resume(id) is none { return false }
  switch_to(id)
  true
}

// A shared table's id is its link's code, so only the same link resumes it. Returns false if it's
// there already, and its save is damaged.
pub fn open_shared(design: Design) -> Bool {
  id = code_for(design) catch _ { panic("a link only gives a table that can be shared") }
  @saved.change_table(id, it => it.add(id, :shared(design, Record {})))
  open_table(id)
}

// Copies what's open.
pub fn make_table() {
  cancel()
  make_from(@kept_table?.design().original else levels[@latest_level].name, copy @play.board)
}

// Returns false if its save is damaged.
pub fn copy_table(id: Str) -> Bool {
  kept = copy @tables.get(id) else return false
  game = kept.resume() else return false
  make_from(kept.design().original, game.board)
  true
}

fn make_from(original: Str, board: Board) {
  (id, made) = (page.uuid(), Design.of(@saved.shelf.unused_name(), original, board))
  @saved.change_table(id, it => it.add(id, :own(made, none)))
  switch_to(id)
  @is_arranging = true
}

pub fn rename_table(id: Str, new_name: Str) {
  @saved.change_table(id, it => it.rename(id, new_name))
}

pub fn delete_table(id: Str) {
  if @table_id == id { switch_to(none) }
  @saved.delete_table(id)
}

// Otherwise the next move or undo here would save an old shape over the other tab's.
fn follow_other_tab() {
  if @table_id is not none { return }
  board = @saved.progress.saved_board(@play.board.level) else return
  if board.bends != @play.settled_bends() { @play = Game(board) }
}

fn follow_other_tabs_tables() {
  id = copy @table_id else return
  theirs = @saved.shelf.resume(id) else return show(none)
  if theirs.settled() != @play.settled() { @play = theirs }
}

pub fn advance() {
  if @can_advance { open_level(@latest_level + 1) }
}

pub fn toggle_fine() { @drags_finely = not @drags_finely }

pub fn toggle_arranging() {
  if not @is_own { return }
  cancel()
  select(none)
  @is_arranging = not @is_arranging
}

pub fn toggle_hint() {
  if @play.is_won() or @is_own { return }
  @shows_hint = not @shows_hint
  if copy @table_id is some(id) { return @saved.change_table(id, it => it.remember_hint(id)) }
  level_name = levels[@latest_level].name
  @saved.change_level(level_name, it => it.remember_hint(level_name))
}

// Every move goes through here, so that a shape is saved as soon as it's settled.
fn make_move(move: fn(edit Game)) {
  before = @play.settled()
  score = @play.board.score()
  move(edit @play)
  if @play.board.score() > score { sound.chime(@play.board.score(), @play.board.shots.size) }
  if @play.settled() == before { return }

  // Any save that failed is tried again with the next move.
  if @last_opened.has_failed { @last_opened.set(@last_opened.value) }
  (board, pieces) = (copy @play.board, copy @play.arrangement)
  if copy @table_id is some(id) {
    return @saved.change_table(id, it => it.remember(id, board, pieces))
  }

  @saved.change_level(board.level.name, it => it.remember(board))
}

// While arranging, a piece comes before a peg, and a press that misses both draws no line.
pub fn press(pointer: Int, at: Point, reach: F64) {
  if @is_arranging {
    make_move(it => it.pick_up(pointer, at, reach))
    if Grip.at(@play.board, at, reach) is none { return }
  }

  make_move(it => it.press(pointer, at, reach))
}

pub fn drag(pointer: Int, to: Point, is_fine: Bool) {
  if @play.is_dragging() { make_move(it => it.drag(pointer, to, is_fine: is_fine)) }
}

pub fn lift(pointer: Int) { make_move(it => it.lift(pointer)) }
pub fn cancel() { make_move(it => it.cancel()) }
pub fn nudge(peg: Int, step: Int) { make_move(it => it.nudge(peg, step)) }
pub fn undo() { make_move(it => it.undo()) }
pub fn redo() { make_move(it => it.redo()) }
pub fn reset() { make_move(it => it.reset()) }
pub fn shoot() { make_move(it => it.shoot()) }
pub fn select(piece: Int?) { make_move(it => it.select(piece)) }
pub fn rearrange(change: Change) { make_move(it => it.rearrange(change)) }

pub fn return_to_win() {
  if copy @last_win is some(win) { make_move(it => it.return_to(win)) }
}

pub fn type_number(piece: Int, field: Field, typed: Str) {
  make_move(it => it.type_number(piece, field, typed))
}

pub fn remove_selected() {
  if @play.selected_piece is some(piece) { rearrange(:remove(piece)) }
}

task roll_balls {
  run while @play.is_rolling()

  var last_frame = await Window.next_frame()
  loop {
    now = await Window.next_frame()

    // A hidden tab gets no frames, and shouldn't miss the show.
    seconds = min(now - last_frame, 250.0) / 1000.0
    if @play.phase is :rolling(so_far) { sound.play_roll(@play.board, so_far, so_far + seconds) }
    @play.pass_time(seconds)
    last_frame = now
  }
}
