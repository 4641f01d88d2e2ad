// The game that's being played in this tab, kept in step with its save and with other tabs.
import ./levels/catalog { levels }
import ./rules/game { Game }
import ./saves/choice { Choice }
import ./saves/opened
import ./saves/saves
import ./sound
import ./tables/shelf { Kept }

pub var play = saved_game()
pub var shows_hint = false
pub var drags_finely = false
pub var is_arranging = false

pub live kept_table: Kept? = if opened.current is :table(id) {
  saves.shelf.tables.get(id)
} else {
  none
}

pub live name = @kept_table?.design().name else @play.board.level.name
pub live is_own = @play.arrangement is not none

pub live can_advance =
  @play.is_won() and opened.current is :level(index) and index + 1 < levels.size

fn saved_game() -> Game {
  saves.resume(opened.current) else panic("a table is checked before it's opened")
}

fn start_afresh() {
  @play = saved_game()
  @shows_hint = false
  @is_arranging = false
}

// Choosing what's open already leaves its game alone, but still counts as opening it.
pub fn open(choice: Choice) {
  was_open = choice == opened.current
  opened.choose(choice)
  if not was_open { start_afresh() }
}

pub fn leave_table() {
  opened.go_back_to_level()
  start_afresh()
}

// These two keep the next move or undo here from saving an old shape over another tab's. A level
// whose save is gone or damaged stays as it's shown, but such a table has to be left.
task take_other_tabs_cushion {
  run while saves.levels_heard > 0
  restart on saves.levels_heard

  :level(index) = opened.current else return
  theirs = saves.progress.saved_board(levels[index]) else return
  if theirs.bends != @play.settled_bends() { @play = Game(theirs) }
}

task resume_or_leave_table {
  run while saves.tables_heard > 0
  restart on saves.tables_heard

  :table(id) = opened.current else return
  theirs = saves.shelf.resume(id) else return leave_table()
  if theirs.settled() != @play.settled() { @play = theirs }
}

pub fn advance() {
  if @can_advance and opened.current is :level(index) { open(:level(index + 1)) }
}

pub fn toggle_fine() { @drags_finely = not @drags_finely }

pub fn start_arranging() { @is_arranging = true }

pub fn toggle_arranging() {
  if not @is_own { return }
  make_move(it => it.cancel())
  make_move(it => it.select(none))
  @is_arranging = not @is_arranging
}

pub fn toggle_hint() {
  if @play.is_won() or @is_own { return }
  @shows_hint = not @shows_hint
  saves.remember_hint(opened.current)
}

// Every move goes through here, so that a shape is saved as soon as it's settled.
pub fn make_move(move: fn(edit Game)) {
  before = @play.settled()
  score = @play.board.score()
  move(edit @play)
  if @play.board.score() > score { sound.chime(@play.board.score(), @play.board.shots.size) }
  if @play.settled() == before { return }

  // Any save that failed is tried again with the next move.
  opened.retry_failed_save()
  saves.remember(opened.current, @play.board, @play.arrangement)
}

// Time isn't a move, since it changes nothing that's saved.
pub fn pass_time(seconds: F64) { @play.pass_time(seconds) }
