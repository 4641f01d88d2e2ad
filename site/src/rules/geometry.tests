const eastward = Ray { from: point(0, 0), direction: point(1, 0) }

expect reflect(point(0.6, -0.8), point(1, 0)) == point(0.6, 0.8)
expect reflect(point(0.6, -0.8), point(-1, 0)) == point(0.6, 0.8)

test "a ball leaves at the angle at which it arrived" (cushion: u8, angle: u8) {
  leaving = reflect(heading(F64(cushion) - F64(angle)), heading(F64(cushion)))
  expect distance(leaving, heading(F64(cushion) + F64(angle))) < 1e-12
}

test "a ray enters a disc at its rim, and misses one that's beside or behind it" {
  expect disc(10, 3, 5).entry(eastward) == 6.0
  expect disc(10, 5, 5).entry(eastward) is none
  expect disc(-10, 0, 5).entry(eastward) is none
}

test "the nearest point of a segment may be one of its ends" {
  expect distance_to_segment(point(2, 3), point(0, 0), point(4, 0)) == 3.0
  expect distance_to_segment(point(8, 3), point(0, 0), point(4, 0)) == 5.0
  expect distance_to_segment(point(4, 3), point(0, 0), point(0, 0)) == 5.0
}

test "a point in a polygon's notch is outside it" {
  notched = Polygon {
    corners: [point(0, 0), point(40, 30), point(80, 0), point(80, 90), point(0, 90)],
  }

  expect notched.depth(point(40, 40)) == 10.0
  expect notched.depth(point(40, 20)).is_near(-8.0, 1e-9)
  expect notched.depth(point(-5, 30)) == -5.0
}
