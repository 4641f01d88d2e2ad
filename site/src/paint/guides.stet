// What's drawn to help with arranging a table.
import browser
import ../rules/game { Game }
import ../rules/level { room_height, room_width }
import ./shapes { Pen, chalk, circle, curves, stroke, stroke_dashed, tint }

// The room's edge and the unbent cushion, which pieces have to keep to, and the selected piece.
pub fn paint_guides(pen: Pen, play: Game) {
  pen.begin_path()
  pen.rect(1, 1, room_width - 2.0, room_height - 2.0)
  stroke(pen, tint(chalk, 0.12), 2)
  curves(pen, play.board.level.outline(play.board.level.unbent()).curves)
  stroke_dashed(pen, tint(chalk, 0.4), 2, 0.1, 7)

  arrangement = play.arrangement else return
  selected = play.selected_piece else return
  for body in arrangement.pieces[selected].bodies() {
    circle(pen, body.center, body.radius + 10.0)
    stroke(pen, if play.refusal is none { tint(chalk, 1.0) } else { "#ff6b5a" }, 3)
  }
}
