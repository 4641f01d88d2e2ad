// Making, opening, copying and deleting the tables of My tables.
import page
import ./moves
import ./rules/board { Board }
import ./rules/progress { Record }
import ./saves/opened
import ./saves/saves
import ./session
import ./tables/design { Design }
import ./tables/link { code_for }

// Returns false if its save is damaged.
pub fn open_table(id: Str) -> Bool {
  if saves.shelf.resume(id) is none { return false }
  session.open(:table(id))
  true
}

// A shared table's id is its link's code, so only the same link resumes it. Returns false if it's
// there already, and its save is damaged.
pub fn open_shared(design: Design) -> Bool {
  id = code_for(design) catch _ { panic("a link only gives a table that can be shared") }
  saves.add_table(id, :shared(design, Record {}))
  open_table(id)
}

// Copies what's open.
pub fn make_table() {
  moves.cancel()
  make_from(
    session.kept_table?.design().original else copy session.play.board.level.name,
    copy session.play.board,
  )
}

// Returns false if its save is damaged.
pub fn copy_table(id: Str) -> Bool {
  kept = copy saves.shelf.tables.get(id) else return false
  game = kept.resume() else return false
  make_from(kept.design().original, game.board)
  true
}

fn make_from(original: Str, board: Board) {
  id = page.uuid()
  saves.add_table(id, :own(Design.of(saves.shelf.unused_name(), original, board), none))
  session.open(:table(id))
  session.start_arranging()
}

pub fn delete_table(id: Str) {
  if opened.current == :table(id) {
    session.leave_table()
    opened.forget_last_table()
  }

  saves.delete_table(id)
}
