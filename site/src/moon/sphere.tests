import random

expect distance(point_at(90.0, 12.0), vec3(0.0, 0.0, 1.0)) < 1e-12
expect distance(point_at(0.0, 90.0), vec3(0.0, 1.0, 0.0)) < 1e-12
expect wrap_longitude(190.0) == -170.0 and wrap_longitude(-541.0) == 179.0

test "a point is found again from its latitude and longitude" (seed: u32) {
  var rng = random.new(seed)
  point = random_point(edit rng)
  expect distance(point_at(latitude_of(point), longitude_of(point)), point) < 1e-9
}

test "a chart gives back the point that was put on it" (seed: u32) {
  var rng = random.new(seed)
  chart = Chart.upright(random_point(edit rng))
  point = random_point(edit rng)
  (x, y) = chart.flatten(point)
  expect distance(chart.lift(x, y), point) < 1e-6
}

test "an upright chart has east to the right and north above, and exists at a pole" {
  (x, y) = Chart.upright(point_at(10.0, 40.0)).flatten(point_at(15.0, 45.0))
  expect x > 0.0 and y > 0.0
  expect Chart.upright(vec3(0.0, 0.0, 1.0)).lift(0.3, 0.2).length().is_near(1.0, 1e-12)
}

test "random points fall evenly over the globe" {
  var rng = random.new(1)
  points = List.filled_by(8000, _ => random_point(edit rng))

  // A quarter of the ground is within 60° of any place.
  center = point_at(each(-90.0, -30.0, 0.0, 90.0), each(0.0, 120.0, 240.0))
  expect 1850 < points.count(point => point.dot(center) > 0.5) < 2150
}
