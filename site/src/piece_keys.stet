// The keys that move and remove the selected piece, while the table has the focus.
import ./moves
import ./peg_keys { arrow }
import ./session
import ./viewport { Viewport }

pub fn focus_table() { Window.focus("table") }

pub fn press(event: KeyEvent, screen: Viewport) {
  piece = session.play.selected_piece else return
  if event.alt or event.meta { return }
  if event.key is "Delete" | "Backspace" { return moves.remove_selected() }
  on_screen = arrow(event.key) else return
  event.prevent_default()

  step = screen.direction_in_room(on_screen) * (if event.shift { 10.0 } else { 1.0 })
  moves.rearrange(:shift(piece, i32(step.x.to_int_clamped()), i32(step.y.to_int_clamped())))
}
