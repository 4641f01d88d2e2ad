// Where the balls are once they've been shot. Nothing is simulated here: a ball is placed by how
// far it has gone along the path that was previewed.
import ./board { Board }
import ./geometry { Point }
import ./shot { Shot }

// In the room's units a second.
const speed = 460.0

// A solved table sends out this many waves of balls, this many seconds apart.
const winning_waves = 18
const wave_gap = 0.17

// How many seconds a ball takes to fade once it has stopped.
const fade_time = 0.6

// One ball on its way along `board.shots[shot]`. Once it has stopped, `faded` rises from 0 to 1.
pub data Rolling { shot: Int, travel: F64, faded: F64 }

spec fn wave_travel(wave: Int, seconds: F64) -> F64 { (seconds - F64(wave) * wave_gap) * speed }

spec fn has_ball_for_each(balls: [Rolling], shots: [Shot], travel: F64) -> Bool {
  every i, shot in shots {
    if 0.0 <= travel < shot.length() { balls.has(Rolling { shot: i, travel, faded: 0.0 }) }
  }
}

// The balls that can be seen this long after the shot.
pub fn balls_at(board: Board, seconds: F64) -> List<Rolling> {
  // Every wave has a ball for every shot, which is in full view until it gets to the end.
  claim every wave in 0..waves(board) {
    has_ball_for_each(result, board.shots, wave_travel(wave, seconds))
  }

  // There are no others, so each ball keeps a steady speed.
  claim every ball in result {
    0 <= ball.shot < board.shots.size
      and ball.travel >= 0.0
      and any wave in 0..waves(board) { ball.travel == wave_travel(wave, seconds) }
  }

  var balls = List<Rolling>()
  for wave in 0..waves(board) {
    invariant every sent in 0..wave {
      has_ball_for_each(balls, board.shots, wave_travel(sent, seconds))
    }

    travel = (seconds - F64(wave) * wave_gap) * speed
    for i, shot in board.shots {
      invariant has_ball_for_each(balls, board.shots[..i], travel)
      invariant every sent in 0..wave {
        has_ball_for_each(balls, board.shots, wave_travel(sent, seconds))
      }

      faded = max(travel - shot.length(), 0.0) / speed / fade_time
      if travel >= 0.0 and faded < 1.0 { balls.push(Rolling { shot: i, travel, faded }) }
    }
  }

  balls
}

// How many seconds pass before the last ball has faded.
pub fn duration(board: Board) -> F64 {
  longest = board.shots.map(shot => shot.length()).max() else 0.0
  F64(waves(board) - 1) * wave_gap + longest / speed + fade_time
}

fn waves(board: Board) -> Int {
  claim if board.is_solved() { result > 1 } else { result == 1 }

  if board.is_solved() { winning_waves } else { 1 }
}

// What's left of a distance after this many legs.
spec fn left_after(shot: Shot, legs: Int, travel: F64) -> F64 {
  require 0 <= legs <= shot.legs.size

  if legs == 0 { return max(travel, 0.0) }
  left_after(shot, legs - 1, travel) - shot.legs[legs - 1].length
}

spec fn has_passed(shot: Shot, legs: Int, travel: F64) -> Bool {
  require 0 <= legs <= shot.legs.size

  every i in 0..legs { left_after(shot, i, travel) > shot.legs[i].length }
}

// Where a ball is after going this far. It stays at the end of its path once it gets there.
pub fn position(shot: Shot, travel: F64) -> Point {
  // A played ball is never off its previewed path.
  claim any leg in shot.legs {
    identical(result, leg.end()) or any along: F64 {
      0.0 <= along <= leg.length and identical(result, leg.ray.at(along))
    }
  }

  // It skips nothing: it's as far along each leg as the legs before it leave over, and it's only
  // held at the end once it has passed them all.
  claim every i, leg in shot.legs {
    if has_passed(shot, i, travel) and left_after(shot, i, travel) <= leg.length {
      identical(result, leg.ray.at(left_after(shot, i, travel)))
    }
  }

  claim if has_passed(shot, shot.legs.size, travel) { identical(result, shot.last_leg().end()) }

  var along = max(travel, 0.0)
  for i, leg in shot.legs {
    invariant identical(along, left_after(shot, i, travel))

    if 0.0 <= along <= leg.length { return leg.ray.at(along) }
    along -= leg.length
  }

  shot.last_leg().end()
}

// The part of a path that's between two distances, as its two ends and the bounces between them.
pub fn trail(shot: Shot, from: F64, to: F64) -> List<Point> {
  var points: List<Point> = [position(shot, from)], travel = 0.0
  for leg in shot.legs[..shot.legs.size - 1] {
    travel += leg.length
    if from < travel < to { points.push(leg.end()) }
  }

  points.push(position(shot, to))
  points
}

// Whether a ball of the first wave bounces between two times.
pub fn has_bounce(board: Board, from: F64, to: F64) -> Bool {
  board.shots.any(shot => trail(shot, from * speed, to * speed).size > 2)
}

// The shots whose first ball scores between two times.
pub fn pots(board: Board, from: F64, to: F64) -> List<Int> {
  var potted = List<Int>()
  for i, shot in board.shots {
    if shot.scores() and from < shot.length() / speed <= to { potted.push(i) }
  }

  potted
}
