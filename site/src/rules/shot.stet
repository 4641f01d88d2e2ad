// The path of one ball, and whether it scores. No other ball is passed in, so none can affect it.
import ./geometry { Disc, Point, Ray, reflect }
import ./outline { Outline }

pub const ball_radius = 7.0

// After a bounce, the next cushion is looked for from a hair short of this one. That point is on
// the table even if the ball went exactly into a corner.
const nearly_all = 1.0 - 1e-9

pub type Color = amber | blue
pub data Ball { color: Color, ray: Ray }
pub data Pocket { color: Color, disc: Disc }

// The outline is where a ball's center is when the ball touches the cushion.
pub data Table { outline: Outline, pockets: List<Pocket>, posts: List<Disc> }

// What a ball meets at the end of a straight run.
pub type Stop = cushion(tangent: Point) | post | pocket(Pocket)
pub data Leg { ray: Ray, length: F64, stop: Stop }

pub fn Leg.end(self) -> Point { @ray.at(@length) }

pub type Outcome = scores | misses | hits_post | drops_early | wrong_pocket
pub data Shot { color: Color, legs: List<Leg>, outcome: Outcome }

pub fn Shot.last_leg(self) -> Leg { @legs[@legs.size - 1] }
pub fn Shot.length(self) -> F64 { @legs.sum(leg => leg.length) }
pub fn Shot.scores(self) -> Bool { @outcome == :scores }

spec fn is_bounce(before: Leg, after: Ray) -> Bool {
  before.stop is :cushion(tangent)
    and identical(after.from, before.end())
    and identical(after.direction, reflect(before.ray.direction, tangent))
}

// The ball drops into a pocket of its own color, after exactly this many bounces.
pub spec fn is_potted(shot: Shot, bounces: u8) -> Bool {
  shot.legs.size == Int(bounces) + 1
    and shot.legs[Int(bounces)].stop is :pocket(pocket)
    and pocket.color == shot.color
}

// Follows a ball until it drops or hits a post. If it has used up its bounces, it can't score any
// more, so it stops at the next cushion.
pub fn trace_shot(table: Table, ball: Ball, bounces: u8) -> Shot {
  claim result.color == ball.color
  claim result.legs.size > 0 and identical(result.legs[0].ray, ball.ray)

  // The ball only ever turns at a cushion, and by the law of reflection.
  claim every i in 1..result.legs.size { is_bounce(result.legs[i - 1], result.legs[i].ray) }

  claim result.scores() == is_potted(result, bounces)

  var legs = List<Leg>(), lookout = ball.ray.from, leg = run(table, ball.ray, ball.ray.from)
  while legs.size < Int(bounces) {
    :cushion(tangent) = leg.stop else break
    legs.push(leg)
    rebound = Ray { from: leg.end(), direction: reflect(leg.ray.direction, tangent) }
    lookout += leg.ray.direction * (leg.length * nearly_all)
    leg = run(table, rebound, lookout)
  }

  outcome = judge(leg.stop, ball.color, Int(bounces) - legs.size)
  legs.push(leg)
  Shot { color: ball.color, legs, outcome }
}

fn judge(stop: Stop, color: Color, bounces_left: Int) -> Outcome {
  match stop {
    :cushion(_) => :misses
    :post => :hits_post
    :pocket(pocket) if pocket.color != color => :wrong_pocket
    :pocket(_) => if bounces_left == 0 { :scores } else { :drops_early }
  }
}

// The straight run to the first thing in the ball's way, as seen from `lookout`.
fn run(table: Table, ray: Ray, lookout: Point) -> Leg {
  contact = table.outline.contact(Ray { ..ray, from: lookout })
    else panic("the cushion goes all the way round the table")
  var nearest = contact.travel, stop = Stop.cushion(contact.tangent)
  for post in table.posts {
    if post.grown(ball_radius).entry(ray) is some(travel) and travel < nearest {
      (nearest, stop) = (travel, Stop.post)
    }
  }

  for pocket in table.pockets {
    if pocket.disc.entry(ray) is some(travel) and travel < nearest {
      (nearest, stop) = (travel, Stop.pocket(pocket))
    }
  }

  // A ball that crosses a pocket's rim carries on until it's level with the middle.
  length = if stop is :pocket(pocket) { ray.travel_to(pocket.disc.center) } else { nearest }
  Leg { ray, length, stop }
}
