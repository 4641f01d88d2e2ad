// Making, opening, copying and deleting the tables of My tables.
import page
import ./moves
import ./overlays
import ./rules/board { Board }
import ./rules/progress { Record }
import ./saves/opened
import ./saves/saves
import ./session
import ./tables/design { Design }
import ./tables/link { code_for }

const damaged_save = "That table's save is damaged, so it can only be deleted."

pub fn open_table(id: Str) {
  if saves.shelf.resume(id) is none { return overlays.open(:notice(damaged_save)) }
  session.open(:table(id))
  overlays.close()
}

// A shared table's id is its link's code, so only the same link resumes it.
pub fn open_shared(design: Design) {
  id = code_for(design) catch _ { panic("a link only gives a table that can be shared") }
  saves.add_table(id, :shared(design, Record {}))
  open_table(id)
}

// Copies what's open.
pub fn make_table() {
  moves.cancel()
  make_from(
    session.kept_table?.design().original else copy session.play.board.level.name,
    copy session.play.board,
  )
}

pub fn copy_table(id: Str) {
  if copy saves.shelf.tables.get(id) is some(kept) and kept.resume() is some(game) {
    make_from(kept.design().original, game.board)
  } else {
    overlays.open(:notice(damaged_save))
  }
}

fn make_from(original: Str, board: Board) {
  id = page.uuid()
  saves.add_table(id, :own(Design.of(saves.shelf.unused_name(), original, board), none))
  session.open(:table(id))
  session.start_arranging()
  overlays.close()
}

pub fn delete_table(id: Str) {
  if opened.current == :table(id) {
    session.leave_table()
    opened.forget_last_table()
  }

  saves.delete_table(id)
}
