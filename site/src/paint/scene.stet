// Paints the whole canvas, from the back to the front.
import browser
import math { pi }
import ../rules/conic { conics_found }
import ../rules/game { Game }
import ./pegs { paint_pegs, paint_tracks }
import ../viewport { Viewport }
import ./chalk_marks { paint_conic, paint_hint, paint_sketch }
import ./furniture { paint_table }
import ./guides { paint_guides }
import ./volley { paint_volley }
import ./shapes { Pen }
import ./preview { paint_cues, paint_paths }

pub fn paint_scene(
  canvas: HTMLCanvasElement,
  viewport: Viewport,
  play: Game,
  shows_hint: Bool,
  is_arranging: Bool,
  focused_peg: Int?,
) {
  pen = blank_pen(canvas, viewport) else return
  paint_table(pen, play.board)
  if not play.is_won() { paint_tracks(pen, play) }
  paint_shots(pen, play)
  paint_chalk(pen, play, shows_hint)
  if is_arranging { paint_guides(pen, play) }
  paint_pegs(pen, play, focused_peg)
}

fn paint_shots(pen: Pen, play: Game) {
  // The paths are dimmed so that the rolling balls stand out.
  pen.global_alpha = if play.is_rolling() { 0.35 } else { 1.0 }
  paint_paths(pen, play.board.shots)
  pen.global_alpha = 1.0

  paint_cues(pen, play.board.shots)
  if play.phase is :rolling(seconds) { paint_volley(pen, play.board, seconds) }
}

fn paint_chalk(pen: Pen, play: Game, shows_hint: Bool) {
  if play.is_won() {
    share = if play.phase is :rolling(seconds) { min(seconds / 3.0, 1.0) } else { 1.0 }
    for found in conics_found(play.board) { paint_conic(pen, found, share) }
  } else if shows_hint {
    paint_hint(pen, play.board.level)
  }

  if play.phase is :bending(held) and held.grip is none { paint_sketch(pen, held.line) }
}

// Wipes the canvas, and returns a pen that draws in the room's units, at the screen's sharpness.
fn blank_pen(canvas: HTMLCanvasElement, viewport: Viewport) -> Pen? {
  sharpness = window.device_pixel_ratio
  width = (viewport.width * sharpness).round().to_int_clamped(1, 16384)
  height = (viewport.height * sharpness).round().to_int_clamped(1, 16384)
  if canvas.width != width or canvas.height != height {
    canvas.width = width
    canvas.height = height
  }

  pen = try canvas.get_context("2d")
  pen.reset_transform()
  pen.clear_rect(0, 0, width, height)
  if viewport.is_turned() {
    pen.translate(width, 0)
    pen.rotate(pi / 2.0)
  }

  pen.scale(viewport.scale() * sharpness, viewport.scale() * sharpness)
  pen.line_cap = :round
  pen.line_join = :round
  pen
}
