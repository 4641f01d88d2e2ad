// The balls as they roll, each with a tail of light.
import browser
import ../rules/board { Board }
import ../rules/level { room_height, room_width }
import ../rules/roll { Rolling, balls_at, duration, position, trail }
import ../rules/shot { Shot, ball_radius }
import ./shapes { Pen, black, chalk, channels, circle, fill, glow, ink, polyline, stroke, tint }

pub fn paint_volley(pen: Pen, board: Board, seconds: F64) {
  if board.is_solved() { dim_lamp(pen, min(seconds, duration(board) - seconds)) }
  balls = balls_at(board, seconds)

  // Where lights cross, they add up.
  pen.save()
  pen.global_composite_operation = :lighter
  for ball in balls { paint_light(pen, board.shots[ball.shot], ball) }
  pen.restore()

  for ball in balls { paint_body(pen, board.shots[ball.shot], ball) }
}

// The lamp goes down for a win, and comes back up as the last balls drop.
fn dim_lamp(pen: Pen, seconds_from_either_end: F64) {
  pen.save()
  pen.global_composite_operation = :source_atop
  pen.fill_style = tint(black, min(seconds_from_either_end, 0.55))
  pen.fill_rect(0, 0, room_width, room_height)
  pen.restore()
}

fn paint_light(pen: Pen, shot: Shot, ball: Rolling) {
  strength = 1.0 - ball.faded
  glow(pen, position(shot, ball.travel), 26, channels(shot.color), 0.35 * strength * strength)
  for (length, width, opacity) in [(75.0, 1.5, 0.3), (50.0, 4.0, 0.2), (26.0, 8.0, 0.15)] {
    if ball.travel - length >= shot.length() { continue }
    polyline(pen, trail(shot, ball.travel - length, ball.travel))
    stroke(pen, ink(shot.color, opacity: opacity * strength), width)
  }

  // A ring spreads from the pocket for each ball that scores.
  if shot.scores() and ball.faded > 0.0 and shot.last_leg().stop is :pocket(pocket) {
    circle(pen, pocket.disc.center, pocket.disc.radius + 70.0 * ball.faded)
    stroke(pen, ink(shot.color, opacity: 0.13 * strength * strength), 3)
  }
}

// A ball shrinks as it drops into a pocket. Anywhere else, it fades where it stopped.
fn paint_body(pen: Pen, shot: Shot, ball: Rolling) {
  strength = 1.0 - ball.faded
  center = position(shot, ball.travel)
  radius = if shot.last_leg().stop is :pocket(_) { ball_radius * strength } else { ball_radius }
  circle(pen, center, radius)
  fill(pen, ink(shot.color, opacity: strength))
  circle(pen, center, radius * 0.55)
  fill(pen, tint(chalk, 0.9 * strength))
}
