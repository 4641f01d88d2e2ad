// The table, its pockets and its obstacles.
import browser
import ../rules/board { Board }
import ../rules/geometry { Disc, distance, heading }
import ../rules/level { rail_width, room_height, room_width }
import ../rules/outline { Outline }
import ../rules/shot { Pocket, ball_radius }
import ./shapes { Pen, black, circle, curves, dome, fill, glow, ink, polyline, stroke, tint }

const rubber_width = 18.0

// The wood, the rubber and the cloth are ever narrower strokes of one outline. The cloth's is a
// ball wide, so a ball whose center is on the outline just touches the rubber.
pub fn paint_table(pen: Pen, board: Board) {
  paint_wood(pen, board.table.outline)
  paint_sights(pen, board.table.outline)
  paint_rubber(pen, board)
  paint_cloth(pen, board.table.outline)
  for pocket in board.table.pockets { paint_pocket(pen, pocket) }
  for post in board.table.posts { paint_post(pen, post) }
  for pillar in board.level.pillars { paint_pillar(pen, pillar) }
}

fn paint_wood(pen: Pen, outline: Outline) {
  curves(pen, outline.curves)
  for spread in [20.0, 13.0, 6.0] { stroke(pen, tint(black, 0.16), rail_width * 2.0 + spread) }
  stroke(pen, "#2b150a", rail_width * 2.0)
  stroke(pen, "#96603a", rail_width * 2.0 - 3.0)

  grain = pen.create_linear_gradient(0, 0, room_width, room_height)
  for i, shade in ["#5a2f18", "#7a4424", "#562c16", "#6f3c1f", "#44220f"] {
    grain.add_color_stop(F64(i) / 4.0, shade)
  }

  pen.stroke_style = grain
  pen.line_width = rail_width * 2.0 - 6.0
  pen.stroke()
}

// The mother-of-pearl diamonds along the rail.
fn paint_sights(pen: Pen, outline: Outline) {
  for curve in outline.curves {
    gaps = (distance(curve.start, curve.end) / 105.0).round().to_int_clamped(1, 12)
    for i in 1..gaps {
      t = F64(i) / F64(gaps)
      (along, inward) = (curve.tangent(t), curve.tangent(t).perpendicular())
      middle = curve.at(t) - inward * (rubber_width + rail_width - 2.0) / 2.0
      polyline(
        pen,
        [along * 5.0, inward * 3.0, along * -5.0, inward * -3.0].map(tip => middle + tip),
      )
      fill(pen, "#e9dcc0")
    }
  }
}

// The stretches that bend have paler rubber.
fn paint_rubber(pen: Pen, board: Board) {
  curves(pen, board.table.outline.curves)
  stroke(pen, "#1d0e06", rubber_width * 2.0 + 2.0)
  stroke(pen, "#12604f", rubber_width * 2.0)
  for i, curve in board.table.outline.curves {
    if not board.level.is_flexible(i) { continue }
    curves(pen, [curve])
    stroke(pen, "#3fbf9a", rubber_width * 2.0)
  }
}

fn paint_cloth(pen: Pen, outline: Outline) {
  (x, y) = (room_width / 2.0, room_height / 2.0)
  lamplight = pen.create_radial_gradient(x, y, 40, x, y, 560)
  lamplight.add_color_stop(0, "#11604f")
  lamplight.add_color_stop(1, "#083a33")

  curves(pen, outline.curves)
  stroke(pen, "#07302a", ball_radius * 2.0)
  pen.fill_style = lamplight
  pen.fill()

  // The cushion's shadow on the cloth.
  pen.save()
  pen.clip()
  for width in [44.0, 32.0, 22.0, 14.0, 8.0, 3.0] { stroke(pen, "rgb(7 48 42 / 0.22)", width) }
  pen.restore()
}

fn paint_pocket(pen: Pen, pocket: Pocket) {
  Disc { center, radius } = pocket.disc
  glow(pen, center, radius * 1.7, black, 0.9)
  circle(pen, center, radius + 1.5)
  fill(pen, "#030706")
  stroke(pen, ink(pocket.color), 3)
}

fn paint_post(pen: Pen, post: Disc) {
  dome(pen, post.center, post.radius, "#fffaf0", "#e6dcc6", "#a39880")
  dome(pen, post.center, post.radius * 0.68, "#e2705f", "#a8322a", "#691a17")
}

fn paint_pillar(pen: Pen, pillar: Disc) {
  dome(pen, pillar.center, pillar.radius, "#8b8d92", "#65676d", "#3a3c42")
  flutes = 18
  for i in 0..flutes {
    spoke = heading(360.0 * F64(i) / F64(flutes)) * (pillar.radius * 0.72)
    dome(pen, pillar.center + spoke, pillar.radius * 0.13, "#d6d3cc", "#b3b0a9", "#85837e")
  }

  circle(pen, pillar.center, pillar.radius * 0.7)
  fill(pen, "#b3b0a9")
}
