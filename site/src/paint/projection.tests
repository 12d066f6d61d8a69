import ../moon/sphere { distance }

fn shows(ground: Vector?, latitude: F64, longitude: F64) -> Bool {
  ground is some(point) and distance(point, point_at(latitude, longitude)) < 1e-9
}

test "the globe has east to the right, north above, and space round it" {
  globe = Globe(Camera { latitude: 0.0, longitude: 50.0 }, 600.0, 400.0)
  expect shows(globe.ground_at(300.0, 200.0), 0.0, 50.0)
  expect shows(globe.ground_at(390.0, 200.0), 0.0, 80.0)
  expect shows(globe.ground_at(300.0, 110.0), 30.0, 50.0)
  expect globe.ground_at(481.0, 200.0) is none
}

test "the map's columns go round in even steps, and end where they began" {
  map = FlatMap { center: 30.0, width: 361, height: 180 }
  for column in 0..=360 {
    expect shows(map.ground_at(column, 10), 79.5, F64(column) - 150.0)
  }
}

test "a pixel's ground is found at that pixel's middle, however the map is rolled" {
  map = FlatMap { center: each(-180.0, 0.0, 30.0, 179.5), width: 390, height: 195 }
  for (column, row) in [(1, 0), (100, 97), (388, 194)] {
    (x, y) = map.position_of(map.ground_at(column, row))
    expect (x - F64(column) - 0.5).hypot(y - F64(row) - 0.5) < 1e-6
  }
}

test "the camera can't tip over a pole, or zoom past its limits" {
  expect Camera {}.moved(0.0, 9.0, 100.0) == Camera { latitude: 89.0, zoom: 8.0 }
  expect Camera {}.moved(0.0, -9.0, 0.0) == Camera { latitude: -89.0, zoom: 1.0 }
}
