// The paths that the balls will take, and the balls waiting at their cues.
import browser
import ../rules/geometry { Point, point }
import ../rules/shot { Color, Shot, ball_radius }
import ./dashes { dash_width, dashes_of }
import ./shapes { Pen, circle, dome, fill, ink, polyline, stroke }

// A shot that scores is a solid, glowing line. Any other is dashed, and ends in a cross.
pub fn paint_paths(pen: Pen, shots: [Shot]) {
  for shot in shots {
    if shot.scores() {
      polyline(pen, shot.legs.map(leg => leg.ray.from) + [shot.last_leg().end()])
      stroke(pen, ink(shot.color, opacity: 0.14), 7)
      stroke(pen, ink(shot.color), 2)
    } else {
      paint_dashes(pen, shot)
      paint_cross(pen, shot.last_leg().end())
    }

    for leg in shot.legs[1..] {
      circle(pen, leg.ray.from, 3)
      fill(pen, ink(shot.color))
    }
  }
}

// They're all one stroke, so that they're no brighter where they overlap.
fn paint_dashes(pen: Pen, shot: Shot) {
  pen.begin_path()
  for dash in dashes_of(shot) {
    pen.move_to(dash.from.x, dash.from.y)
    pen.line_to(dash.to.x, dash.to.y)
  }

  stroke(pen, ink(shot.color, opacity: 0.7), dash_width)
}

fn paint_cross(pen: Pen, center: Point) {
  for arm in [point(4, 4), point(4, -4)] {
    polyline(pen, [center - arm, center + arm])
    stroke(pen, "#ff8f80", 2)
  }
}

pub fn paint_cues(pen: Pen, shots: [Shot]) {
  var painted = List<Point>()
  for shot in shots {
    cue = shot.legs[0].ray.from
    if painted.has(cue) { continue }
    painted.push(cue)
    circle(pen, cue, ball_radius + 5.0)
    fill(pen, "#0a4238")
    stroke(pen, ink(shot.color, opacity: 0.7), 1.2)
    dome(pen, cue, ball_radius, "#ffffff", ink(shot.color), ink(shot.color))
  }
}
