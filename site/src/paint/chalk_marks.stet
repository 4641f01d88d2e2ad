// What's drawn in chalk, over the cloth and the floor.
import browser
import ../rules/geometry { Point }
import ../rules/level { Level }
import ./shapes { Pen, chalk, circle, curves, polyline, stroke, stroke_dashed, tint }

pub fn paint_sketch(pen: Pen, line: [Point]) {
  polyline(pen, line)
  stroke(pen, tint(chalk, 0.18), 9)
  stroke(pen, tint(chalk, 0.9), 3.5)
}

// One shape that solves the level, with a ring for each peg.
pub fn paint_hint(pen: Pen, level: Level) {
  for i, curve in level.outline(level.answer()).curves {
    if not level.is_flexible(i) { continue }
    curves(pen, [curve])
    stroke_dashed(pen, tint(chalk, 0.8), 2.5, 12, 9)
  }

  for knot in level.knots.filter(knot => knot.is_peg()) {
    circle(pen, knot.handle(knot.answer), 16)
    stroke(pen, tint(chalk, 0.95), 3)
  }
}
