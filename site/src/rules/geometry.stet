// Points, rays and discs in the plane, and the law of reflection. The y axis points down.
import vectors { Vec2 }

pub type Point = Vec2<F64>

pub fn point(x: F64, y: F64) -> Point { Vec2 { x, y } }

// Angles run clockwise from east, so 90 degrees is down the screen.
pub fn heading(degrees: F64) -> Point {
  point(degrees.to_radians().cos(), degrees.to_radians().sin())
}

pub fn distance(a: Point, b: Point) -> F64 { (a - b).length() }

pub fn distance_to_segment(spot: Point, from: Point, to: Point) -> F64 {
  span = to - from
  if span.length_squared() == 0.0 { return distance(spot, from) }
  share = ((spot - from).dot(span) / span.length_squared()).clamp(0.0, 1.0)
  distance(spot, from + span * share)
}

// The direction has a length of 1.
pub data Ray { from: Point, direction: Point }

pub fn Ray.at(self, travel: F64) -> Point { @from + @direction * travel }

// How far along the ray a point is. It's negative behind the ray's start.
pub fn Ray.travel_to(self, spot: Point) -> F64 { @direction.dot(spot - @from) }

// How far to the right of the ray a point is. It's negative on the left.
pub fn Ray.side_of(self, spot: Point) -> F64 { @direction.cross(spot - @from) }

pub data Disc { center: Point, radius: F64 }

pub fn disc(x: F64, y: F64, radius: F64) -> Disc { Disc { center: point(x, y), radius } }

pub fn Disc.grown(self, margin: F64) -> Disc { Disc { center: @center, radius: @radius + margin } }

// How far a ray that starts outside the disc travels before it enters, if it ever does.
pub fn Disc.entry(self, ray: Ray) -> F64? {
  // The ray is then on the rim, and hasn't yet passed the middle.
  claim if is_in_range(self, ray) and result is some(travel) {
    @excess(ray.at(travel)).abs() <= 1e-3 and travel <= ray.travel_to(@center)
  }

  // A ray that's said to miss never gets inside.
  claim if is_in_range(self, ray) and result is none and @excess(ray.from) >= 0.0 {
    every travel: F64 {
      if 0.0 <= travel <= 2000.0 { @excess(ray.at(travel)) >= -1e-3 }
    }
  }

  (nearest, gap) = (ray.travel_to(@center), ray.side_of(@center))
  if not (nearest > 0.0 and gap.abs() < @radius) {
    prove every travel: F64 {
      if is_in_range(self, ray) and @excess(ray.from) >= 0.0 and 0.0 <= travel <= 2000.0 {
        @excess(ray.at(travel)) >= -1e-3
      }
    } by {
      stays_outside(self, ray, travel)
    }

    return none
  }

  prove if is_in_range(self, ray) { @radius * @radius - gap * gap >= 0.0 }
  nearest - (@radius * @radius - gap * gap).sqrt()
}

// The square of a point's distance from the center, less that of the radius.
spec fn Disc.excess(self, spot: Point) -> F64 {
  (spot - @center).length_squared() - @radius * @radius
}

spec fn is_in_range(disc: Disc, ray: Ray) -> Bool {
  is_unit(ray.direction)
    and is_near_room(ray.from)
    and is_near_room(disc.center)
    and 0.0 <= disc.radius <= 1000.0
}

spec fn is_near_room(spot: Point) -> Bool { spot.x.abs() <= 2000.0 and spot.y.abs() <= 2000.0 }

proof fn stays_outside(hole: Disc, ray: Ray, travel: F64) {
  require is_in_range(hole, ray) and hole.excess(ray.from) >= 0.0 and 0.0 <= travel <= 2000.0
  require not (ray.travel_to(hole.center) > 0.0 and ray.side_of(hole.center).abs() < hole.radius)
  claim hole.excess(ray.at(travel)) >= -1e-3

  (nearest, gap) = (ray.travel_to(hole.center), ray.side_of(hole.center))
  if nearest > 0.0 {
    ahead = (travel - nearest) * (travel - nearest)
    beside = gap * gap - hole.radius * hole.radius
    prove ahead >= 0.0
    prove beside >= 0.0
    prove (hole.excess(ray.at(travel)) - ahead - beside).abs() <= 5e-4
  } else {
    prove travel * nearest <= 0.0
    prove travel * travel >= 0.0
    prove (
      hole.excess(ray.at(travel))
        - hole.excess(ray.from)
        - travel * travel
        + 2.0 * (travel * nearest)
    ).abs() <= 5e-4
  }
}

pub spec fn is_unit(v: Point) -> Bool {
  v.x.abs() <= 2.0 and v.y.abs() <= 2.0 and (v.x * v.x + v.y * v.y - 1.0).abs() <= 1e-12
}

// The direction in which a ball leaves a cushion that runs along `tangent`.
pub fn reflect(arriving: Point, tangent: Point) -> Point {
  // The angles are equal: the speed along the cushion is kept, and the speed into it is reversed.
  claim if is_unit(arriving) and is_unit(tangent) {
    (result.dot(tangent) - arriving.dot(tangent)).abs() <= 1e-10
      and (result.cross(tangent) + arriving.cross(tangent)).abs() <= 1e-10
  }

  tangent * (2.0 * arriving.dot(tangent)) - arriving
}

pub data Polygon { corners: List<Point> }

// How far inside the polygon a point is. It's negative outside.
pub fn Polygon.depth(self, spot: Point) -> F64 {
  var gap = F64.infinity(), is_inside = false
  for i, from in @corners {
    to = @corners[(i + 1) % @corners.size]
    gap = min(gap, distance_to_segment(spot, from, to))

    // A point is inside if an odd number of sides pass to the east of it.
    is_level = (from.y > spot.y) != (to.y > spot.y)
    if is_level and from.mix(to, (spot.y - from.y) / (to.y - from.y)).x > spot.x {
      is_inside = not is_inside
    }
  }

  if is_inside { gap } else { -gap }
}
