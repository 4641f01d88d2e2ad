// The shapes and colors that the other painters share.
import browser
import math { tau }
import ../rules/curve { Curve }
import ../rules/geometry { Point, point }
import ../rules/shot { Color }

pub type Pen = CanvasRenderingContext2D

// A color's red, green and blue, as CSS writes them.
pub table channels(color: Color) -> Str {
  :amber => "255 190 70"
  :blue  => "120 200 255"
}

pub const black = "0 0 0"
pub const chalk = "240 250 245"

pub fn tint(rgb: Str, opacity: F64) -> Text { "rgb({rgb} / {opacity.to_fixed(3)})" }
pub fn ink(color: Color, opacity: F64 = 1.0) -> Text { tint(channels(color), opacity) }

pub fn stroke(pen: Pen, color: Str, width: F64) {
  pen.stroke_style = color
  pen.line_width = width
  pen.stroke()
}

pub fn stroke_dashed(pen: Pen, color: Str, width: F64, dash: F64, gap: F64) {
  pen.save()
  pen.set_line_dash([dash, gap])
  stroke(pen, color, width)
  pen.restore()
}

pub fn fill(pen: Pen, color: Str) {
  pen.fill_style = color
  pen.fill()
}

pub fn circle(pen: Pen, center: Point, radius: F64) {
  pen.begin_path()
  pen.arc(center.x, center.y, radius, 0, tau)
}

pub fn polyline(pen: Pen, points: [Point]) {
  pen.begin_path()
  for spot in points { pen.line_to(spot.x, spot.y) }
}

// Each curve has to start where the one before it ends.
pub fn curves(pen: Pen, chain: [Curve]) {
  pen.begin_path()
  pen.move_to(chain[0].start.x, chain[0].start.y)
  for curve in chain {
    (first, second) = (curve.start_control, curve.end_control)
    pen.bezier_curve_to(first.x, first.y, second.x, second.y, curve.end.x, curve.end.y)
  }
}

// A pool of color that fades to nothing at its edge.
pub fn glow(pen: Pen, center: Point, radius: F64, rgb: Str, opacity: F64) {
  light = pen.create_radial_gradient(center.x, center.y, 0, center.x, center.y, radius)
  light.add_color_stop(0, tint(rgb, opacity))
  light.add_color_stop(1, tint(rgb, 0))
  circle(pen, center, radius)
  pen.fill_style = light
  pen.fill()
}

// Something round and shiny, lit from the top left, with its shadow.
pub fn dome(pen: Pen, center: Point, radius: F64, lit: Str, body: Str, shaded: Str) {
  circle(pen, center + point(1.5, 3), radius + 1.0)
  fill(pen, tint(black, 0.35))

  shine = center - radius * 0.35
  surface = pen.create_radial_gradient(shine.x, shine.y, 0, center.x, center.y, radius)
  surface.add_color_stop(0, lit)
  surface.add_color_stop(0.55, body)
  surface.add_color_stop(1, shaded)
  circle(pen, center, radius)
  pen.fill_style = surface
  pen.fill()
}
