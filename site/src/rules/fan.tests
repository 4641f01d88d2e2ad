import ./geometry { distance, point }

fn rays_of(aim: Aim) -> List<Ray> { Fan { count: 3, aim }.balls().map(ball => ball.ray) }

test "a spreading fan is spaced evenly, from one cue" {
  rays = rays_of(:spreading(point(5, 5), -180, 0))
  expect rays.all(ray => ray.from == point(5, 5))
  for i, end in [point(4, 5), point(5, 4), point(6, 5)] {
    expect distance(rays[i].at(1), end) < 1e-9
  }
}

test "a parallel fan starts along a line" {
  rays = rays_of(:parallel(point(0, 0), point(0, 10), 0))
  expect rays.map(ray => ray.at(2)) == [point(2, 0), point(2, 5), point(2, 10)]
}

test "a converging fan would meet at its target" {
  rays = rays_of(:converging(point(100, 0), 50, -90, 90))
  expect distance(rays[0].from, point(100, 50)) < 1e-9
  expect rays.all(ray => distance(ray.at(50), point(100, 0)) < 1e-9)
}
