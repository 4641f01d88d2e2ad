// The path of one ball, and whether it scores. No other ball is passed in, so none can affect it.
import json { Json }
import ./corner_rule { next_search_start, share_of_run, stays_on_cloth }
import ./geometry { Disc, Point, Ray, reflect }
import ./outline { Contact, Outline }

pub const ball_radius = 7.0

pub type Color = amber | blue
pub Color is Json

pub data Ball { color: Color, ray: Ray }
pub data Pocket { color: Color, disc: Disc }

// The outline is where a ball's center is when the ball touches the cushion.
pub data Table { outline: Outline, pockets: List<Pocket>, posts: List<Disc> }

// What a ball meets at the end of a straight run.
pub type Stop = cushion(tangent: Point) | post | pocket(Pocket)
pub data Leg { ray: Ray, length: F64, stop: Stop }

pub fn Leg.end(self) -> Point { @ray.at(@length) }

pub type Outcome = scores | misses | hits_post | drops_early | wrong_pocket
pub data Shot { color: Color, legs: List<Leg>, outcome: Outcome }

pub fn Shot.last_leg(self) -> Leg { @legs[@legs.size - 1] }
pub fn Shot.length(self) -> F64 { @legs.sum(leg => leg.length) }
pub fn Shot.scores(self) -> Bool { @outcome == :scores }

spec fn is_bounce(before: Leg, after: Ray) -> Bool {
  before.stop is :cushion(tangent)
    and identical(after.from, before.end())
    and identical(after.direction, reflect(before.ray.direction, tangent))
}

// The ball drops into a pocket of its own color, after exactly this many bounces.
pub spec fn is_potted(shot: Shot, bounces: u8) -> Bool {
  shot.legs.size == Int(bounces) + 1
    and shot.legs[Int(bounces)].stop is :pocket(pocket)
    and pocket.color == shot.color
}

// Where the search for the cushion starts after these legs: the cue, or just short of the bounce.
spec fn search_start_after(cue: Point, legs: [Leg]) -> Point {
  last = legs.last() else return cue
  search_start_after(cue, legs[..legs.size - 1]) + last.ray.direction * (last.length * share_of_run)
}

// A bounce at the end of these legs would keep the ball on the cloth, as far as the next cushion.
spec fn can_bounce(table: Table, cue: Point, legs: [Leg]) -> Bool {
  last = legs.last() else return false
  last.stop is :cushion(tangent) and stays_on_cloth(table.outline, Ray {
    from: search_start_after(cue, legs),
    direction: reflect(last.ray.direction, tangent),
  })
}

// The ball touches no post, and crosses no pocket's rim, before it has gone this far.
spec fn is_clear_of(posts: [Disc], pockets: [Pocket], ray: Ray, travel: F64) -> Bool {
  posts.all(post => not enters_before(post.grown(ball_radius), ray, travel))
    and pockets.all(pocket => not enters_before(pocket.disc, ray, travel))
}

spec fn enters_before(disc: Disc, ray: Ray, travel: F64) -> Bool {
  disc.entry(ray) is some(entry) and entry < travel
}

// The ball gets to this thing on the table after going this far, with no cushion before it.
spec fn meets(table: Table, ray: Ray, cushion: Contact, stop: Stop, travel: F64) -> Bool {
  match stop {
    :cushion(tangent) => identical(cushion, Contact { travel, tangent })
    :post => travel < cushion.travel
      and any post in table.posts { post.grown(ball_radius).entry(ray) == travel }
    :pocket(pocket) =>
      travel < cushion.travel and is_on(table, pocket) and pocket.disc.entry(ray) == travel
  }
}

spec fn is_on(table: Table, pocket: Pocket) -> Bool {
  any other in table.pockets { identical(other, pocket) }
}

spec fn ends_at_first_thing(table: Table, leg: Leg, search_start: Point) -> Bool {
  cushion = table.outline.contact(Ray { ..leg.ray, from: search_start }) else return false
  var travel = leg.length
  if leg.stop is :pocket(pocket) {
    if not ends_in(leg, pocket.disc) { return false }
    travel = pocket.disc.entry(leg.ray) else return false
  }

  meets(table, leg.ray, cushion, leg.stop, travel)
    and is_clear_of(table.posts, table.pockets, leg.ray, travel)
}

// The ball rolls forward until it's level with the middle, and is then within the rim.
pub spec fn ends_in(leg: Leg, hole: Disc) -> Bool {
  leg.length > 0.0
    and leg.length == leg.ray.travel_to(hole.center)
    and leg.ray.side_of(hole.center).abs() < hole.radius
}

// Follows a ball until it drops or hits a post. If it has used up its bounces, it can't score any
// more, so it stops at the next cushion. So does a ball whose bounce the corner rule refuses.
pub fn trace_shot(table: Table, ball: Ball, bounces: u8) -> Shot {
  claim result.color == ball.color
  claim result.legs.size > 0 and identical(result.legs[0].ray, ball.ray)

  // The ball only ever turns at a cushion, and by the law of reflection.
  claim every i in 1..result.legs.size { is_bounce(result.legs[i - 1], result.legs[i].ray) }

  // What stops each leg is on the table, the ball gets to it, and nothing else comes sooner.
  claim every i, leg in result.legs {
    ends_at_first_thing(table, leg, search_start_after(ball.ray.from, result.legs[..i]))
  }

  // Every bounce keeps the ball on the cloth.
  claim every i in 1..result.legs.size { can_bounce(table, ball.ray.from, result.legs[..i]) }

  // No ball is given an extra bounce, or denied one that would keep it on the cloth.
  claim result.legs.size <= Int(bounces) + 1
  claim if result.last_leg().stop is :cushion(_) {
    result.legs.size == Int(bounces) + 1 or not can_bounce(table, ball.ray.from, result.legs)
  }

  claim result.scores() == is_potted(result, bounces)
  claim if result.scores() {
    any pocket in table.pockets {
      pocket.color == ball.color and ends_in(result.last_leg(), pocket.disc)
    }
  }

  var legs = List<Leg>(), search_start = ball.ray.from, leg = run(table, ball.ray, ball.ray.from)
  while legs.size < Int(bounces) {
    invariant identical(search_start, search_start_after(ball.ray.from, legs))

    // Each leg came from `run`, which claims this of it.
    invariant every i, earlier in legs {
      ends_at_first_thing(table, earlier, search_start_after(ball.ray.from, legs[..i]))
    }

    :cushion(tangent) = leg.stop else break
    rebound = Ray { from: leg.end(), direction: reflect(leg.ray.direction, tangent) }
    search_start = next_search_start(search_start, leg.ray.direction, leg.length)
    if not stays_on_cloth(table.outline, Ray { ..rebound, from: search_start }) { break }
    legs.push(leg)
    leg = run(table, rebound, search_start)
  }

  outcome = judge(leg.stop, ball.color, Int(bounces) - legs.size)
  legs.push(leg)
  Shot { color: ball.color, legs, outcome }
}

fn judge(stop: Stop, color: Color, bounces_left: Int) -> Outcome {
  match stop {
    :cushion(_) => :misses
    :post => :hits_post
    :pocket(pocket) if pocket.color != color => :wrong_pocket
    :pocket(_) => if bounces_left == 0 { :scores } else { :drops_early }
  }
}

// The straight run to the first thing in the ball's way. The cushion is searched for from
// `search_start`, which is the ray's own start or, by the corner rule, just short of it.
fn run(table: Table, ray: Ray, search_start: Point) -> Leg {
  claim identical(result.ray, ray) and ends_at_first_thing(table, result, search_start)

  contact = table.outline.contact(Ray { ..ray, from: search_start })
    else panic("the cushion goes all the way round the table")
  var nearest = contact.travel, stop = Stop.cushion(contact.tangent)
  for i, post in table.posts {
    invariant is_clear_of(table.posts[..i], [], ray, nearest)

    if post.grown(ball_radius).entry(ray) is some(travel) and travel < nearest {
      (nearest, stop) = (travel, Stop.post)
    }
  }

  for i, pocket in table.pockets {
    // Nothing that has been looked at comes sooner than `stop`, and the ball does get to that.
    invariant is_clear_of(table.posts, table.pockets[..i], ray, nearest)
    invariant meets(table, ray, contact, stop, nearest)

    if pocket.disc.entry(ray) is some(travel) and travel < nearest {
      (nearest, stop) = (travel, Stop.pocket(pocket))
    }
  }

  // A ball that crosses a pocket's rim carries on until it's level with the middle.
  length = if stop is :pocket(pocket) { ray.travel_to(pocket.disc.center) } else { nearest }
  Leg { ray, length, stop }
}
