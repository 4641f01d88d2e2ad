import ./geometry { disc, distance, point }
import ./outline { Node }

// A plain table of 400 by 300, with an amber pocket at (300, 200).
fn plain_table() -> Table {
  corners = [point(0, 0), point(400, 0), point(400, 300), point(0, 300)]
  Table {
    outline: Outline.through(corners.map(at => Node { at, is_corner: true })),
    pockets: [Pocket { color: :amber, disc: disc(300, 200, 10) }],
    posts: [],
  }
}

// A ball from (100, 200).
fn aimed_at(x: F64, y: F64, color: Color = :amber) -> Ball {
  from = point(100, 200)
  Ball { color, ray: Ray { from, direction: (point(x, y) - from).normalize_or_zero() } }
}

test "a bank shot goes to the cushion, and on into the pocket" {
  shot = trace_shot(plain_table(), aimed_at(200, 0), 1)
  expect shot.scores() and shot.legs.size == 2
  expect distance(shot.legs[0].end(), point(200, 0)) < 1e-6
  expect distance(shot.legs[1].end(), point(300, 200)) < 1e-6
}

test "too few bounces don't score" {
  expect trace_shot(plain_table(), aimed_at(300, 200), 1).outcome == :drops_early
  expect trace_shot(plain_table(), aimed_at(200, 0), 2).outcome == :drops_early
}

test "too many bounces don't score" {
  // The pocket's mirror image in the bottom cushion, and then in the top one, is at (300, -400).
  expect trace_shot(plain_table(), aimed_at(300, -400), 2).outcome == :scores
  expect trace_shot(plain_table(), aimed_at(300, -400), 1).outcome == :misses
}

test "another color's pocket takes the ball, and doesn't score" {
  expect trace_shot(plain_table(), aimed_at(200, 0, color: :blue), 1).outcome == :wrong_pocket
}

test "a post stops a ball whose edge touches it" {
  touching = Table { ..plain_table(), posts: [disc(116, 100, 10)] }
  clear = Table { ..plain_table(), posts: [disc(118, 100, 10)] }
  expect trace_shot(touching, aimed_at(100, 0), 1).outcome == :hits_post
  expect trace_shot(clear, aimed_at(100, 0), 1).outcome == :misses
}

test "a ball meets whichever of a post and a pocket comes first" {
  before = Table { ..plain_table(), posts: [disc(250, 100, 10)] }
  beyond = Table { ..plain_table(), posts: [disc(330, 260, 10)] }
  expect trace_shot(before, aimed_at(200, 0), 1).outcome == :hits_post
  expect trace_shot(beyond, aimed_at(200, 0), 1).outcome == :scores
}

test "a ball that goes exactly into a corner comes straight back, after two bounces" {
  ball = aimed_at(each(0.0, 400.0), each(0.0, 300.0))
  shot = trace_shot(plain_table(), ball, 2)
  expect distance(shot.last_leg().ray.direction, -ball.ray.direction) < 1e-9
  expect shot.last_leg().length > 100.0
}
