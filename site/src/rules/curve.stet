// One piece of cushion. Balls meet the curve itself, and not a chain of short straight lines, so
// their paths move smoothly as it bends.
import ./geometry { Point, Ray }

// A cubic Bézier curve, which a canvas can draw exactly. Its parameter t runs from 0 to 1.
pub data Curve { start: Point, start_control: Point, end_control: Point, end: Point }

pub fn Curve.at(self, t: F64) -> Point {
  u = 1.0 - t
  (@start * u + @start_control * (3.0 * t)) * (u * u)
    + (@end_control * (3.0 * u) + @end * t) * (t * t)
}

// The direction in which the curve runs, with a length of 1.
pub fn Curve.tangent(self, t: F64) -> Point {
  u = 1.0 - t
  velocity = (@start_control - @start) * (u * u)
    + (@end_control - @start_control) * (2.0 * u * t)
    + (@end - @end_control) * (t * t)
  velocity.normalize() else panic("a cushion never doubles back on itself")
}

// Each t at which the curve crosses the ray's line from its left to its right. A table's cushion
// runs clockwise, so those are where the line leaves the table. Leaving out the other crossings
// stops a ball from meeting the spot that it has just bounced off.
pub fn Curve.exits(self, ray: Ray) -> List<F64> { @crossings(ray, to_right: true) }

// The other crossings, where the line comes onto the table.
pub fn Curve.entries(self, ray: Ray) -> List<F64> { @crossings(ray, to_right: false) }

fn Curve.crossings(self, ray: Ray, to_right: Bool) -> List<F64> {
  var found = List<F64>(), low = 0.0
  for high in @turning_points(ray) + [1.0] {
    if @is_right_of(ray, low) != to_right and @is_right_of(ray, high) == to_right {
      found.push(@bisect(ray, low, high, to_right))
    }

    low = high
  }

  found
}

fn Curve.is_right_of(self, ray: Ray, t: F64) -> Bool { ray.side_of(@at(t)) > 0.0 }

// Where the curve runs parallel to the ray, in order. Between two of these it crosses at most once.
fn Curve.turning_points(self, ray: Ray) -> List<F64> {
  first = ray.direction.cross(@start_control - @start)
  middle = ray.direction.cross(@end_control - @start_control)
  last = ray.direction.cross(@end - @end_control)
  roots = quadratic_roots(first - 2.0 * middle + last, 2.0 * (middle - first), first)
  roots.filter(t => 0.0 < t < 1.0).sorted()
}

// This form stays accurate when `a` is nearly zero, as it is for a gentle bend. A root that doesn't
// exist comes out as NaN or infinite.
fn quadratic_roots(a: F64, b: F64, c: F64) -> List<F64> {
  q = -0.5 * (b + (b * b - 4.0 * a * c).sqrt().copysign(b))
  [q / a, c / q]
}

fn Curve.bisect(self, ray: Ray, low: F64, high: F64, to_right: Bool) -> F64 {
  var before = low, after = high
  for _ in 0..50 {
    middle = (before + after) / 2.0
    if @is_right_of(ray, middle) == to_right { after = middle } else { before = middle }
  }

  before
}
