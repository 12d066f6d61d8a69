import ./sphere { longitude_of, random_point }

test "one bulge stretches the ice by (5 + 3 cos 2θ) / 8 of its height, toward its axis" {
  tide = Tide { bulges: [Bulge { axis: point_at(0.0, 0.0), height: 80.0 }] }
  expect tide.stretch_at(point_at(0.0, 0.0)).amount.is_near(80.0, 1e-9)
  expect tide.stretch_at(point_at(0.0, 180.0)).amount.is_near(80.0, 1e-9)
  expect tide.stretch_at(point_at(45.0, 0.0)).amount.is_near(50.0, 1e-9)
  expect tide.stretch_at(point_at(0.0, 90.0)).amount.is_near(20.0, 1e-9)

  place = point_at(30.0, 40.0)
  sideways = place.cross(point_at(0.0, 0.0))
  expect tide.stretch_at(place).direction.dot(sideways).abs() < 1e-9
}

test "the stretch lies along the ground" (recipe: Recipe, age: Age) {
  var rng = random.new(recipe.seed)
  place = random_point(edit rng)
  direction = Tide.during(recipe, age).stretch_at(place).direction
  expect direction.dot(place).abs() < 1e-9 and direction.length().is_near(1.0, 1e-9)
}

test "the planet moves west by the drift in each age" {
  expect longitude_of(under_planet(Recipe { drift: 15 }, 4)).is_near(-60.0, 1e-9)
  expect under_planet(Recipe { drift: 0 }, 9) == point_at(0.0, 0.0)
}
