// The pegs, their tracks, and whatever is holding the cushion back.
import browser
import ../rules/game { Game }
import ../rules/geometry { Point }
import ./shapes { Pen, chalk, circle, dome, fill, glow, polyline, stroke, stroke_dashed, tint }

const peg_radius = 13.0

pub fn paint_tracks(pen: Pen, play: Game) {
  for peg in play.board.level.pegs() {
    knot = play.board.level.knots[peg]
    color = tint(chalk, if play.held_pegs().has(peg) { 0.6 } else { 0.32 })
    ends = [knot.handle(knot.low), knot.handle(knot.high)]
    polyline(pen, ends)
    stroke_dashed(pen, color, 2, 0.1, 7)
    for end in ends {
      bar = knot.outward.perpendicular() * 5.0
      polyline(pen, [end - bar, end + bar])
      stroke(pen, color, 2)
    }
  }
}

pub fn paint_pegs(pen: Pen, play: Game, focused_peg: Int?) {
  if play.obstacle is some(obstacle) {
    circle(pen, obstacle.center, obstacle.radius + 5.0)
    stroke(pen, "#ff6b5a", 4)
  }

  for peg in play.board.level.pegs() {
    handle = play.board.handle(peg)
    if play.held_pegs().has(peg) { glow(pen, handle, peg_radius * 3.0, "255 225 150", 0.7) }
    paint_peg(pen, handle, play.board.level.knots[peg].outward)
    if focused_peg == peg {
      circle(pen, handle, peg_radius + 4.0)
      stroke(pen, tint(chalk, 1.0), 2.5)
    }
  }
}

// A brass knob, with arrows that show which way it slides.
fn paint_peg(pen: Pen, center: Point, outward: Point) {
  dome(pen, center, peg_radius, "#fff3c9", "#e0b352", "#8f6519")
  for way in [outward, -outward] {
    (base, side) = (center + way * 2.5, way.perpendicular() * 4.5)
    polyline(pen, [base - side, center + way * 8.5, base + side])
    fill(pen, "#4a3208")
  }
}
