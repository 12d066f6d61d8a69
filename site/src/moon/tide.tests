import ./samples { changed_from, steady }
import ./sphere { longitude_of, random_point }

test "one bulge stretches the ice by (5 + 3 cos 2θ) / 8 of its height, toward its axis" {
  tide = Tide { bulges: [Bulge { axis: point_at(0.0, 0.0), height: 80.0 }] }
  expect tide.stretch_at(point_at(0.0, 0.0)).amount.is_near(80.0, 1e-9)
  expect tide.stretch_at(point_at(0.0, 180.0)).amount.is_near(80.0, 1e-9)
  expect tide.stretch_at(point_at(45.0, 0.0)).amount.is_near(50.0, 1e-9)
  expect tide.stretch_at(point_at(0.0, 90.0)).amount.is_near(20.0, 1e-9)

  place = point_at(30.0, 40.0)
  sideways = place.cross(point_at(0.0, 0.0))
  expect tide.stretch_at(place).direction.dot(sideways).abs() < 1e-9
}

test "the stretch lies along the ground" (recipe: Recipe, age: Age) {
  var rng = random.new(recipe.seed)
  place = random_point(edit rng)
  direction = Tide.during(recipe, age).stretch_at(place).direction
  expect direction.dot(place).abs() < 1e-9 and direction.length().is_near(1.0, 1e-9)
}

test "the planet moves west by the drift in each age" {
  expect longitude_of(under_planet(steady(drift: 15).turn_in(4))).is_near(-60.0, 1e-9)
  expect under_planet(steady(drift: 0).turn_in(9)) == point_at(0.0, 0.0)
}

test "the bulge rises under the planet, and sinks where that was an age before" {
  bulges = Tide.during(steady(drift: 15), 4).bulges
  expect longitude_of(bulges[0].axis).is_near(-60.0, 1e-9) and bulges[0].height > 0.0
  expect longitude_of(bulges[1].axis).is_near(-45.0, 1e-9) and bulges[1].height < 0.0
}

test "drift adds up, so the shell never jumps, and the tilt follows its turn" (recipe: Recipe) {
  var turn = 0.0, axis = point_at(0.0, 0.0)
  for age in 1..=24 {
    bulges = Tide.during(recipe, age).bulges
    expect (bulges[1].axis - axis).length() < 1e-9
    turn += F64(recipe.ages[age - 1].drift)
    axis = point_at(24.0 * (0.7 * turn).to_radians().sin(), -turn)
    expect (bulges[0].axis - axis).length() < 1e-9
  }
}

test "a drift of 0 holds the shell where it had got to" {
  (recipe, age) = (changed_from(Recipe {}, 13, Forces { drift: 0 }), each(12..=24))
  expect recipe.turn_in(age) == 192
  expect longitude_of(Tide.during(recipe, age).bulges[0].axis).is_near(360.0 - 192.0, 1e-9)
}

// Vening Meinesz's formulas as they're printed, for the strain in any one direction.
fn strain_along(tide: Tide, place: Vector, direction: Vector) -> F64 {
  var total = 0.0
  for bulge in tide.bulges {
    wave = (2.0 * place.dot(bulge.axis).acos()).cos()
    across = direction.dot(place.cross(bulge.axis).normalize_or_zero()).powi(2)
    total += bulge.height * ((1.0 - across) * (5.0 + 3.0 * wave) + across * (9.0 * wave - 1.0))
  }

  total / 8.0
}

test "the stretch is the bulges' sum, in the direction where that's greatest" (recipe: Recipe) {
  var rng = random.new(recipe.seed)
  tide = Tide { bulges: Tide.during(recipe, 1 + rng.below(24)).bulges }
  chart = Chart.upright(random_point(edit rng))
  stretch = tide.stretch_at(chart.center)
  expect strain_along(tide, chart.center, stretch.direction).is_near(stretch.amount, 1e-6)
  for degrees in 0..180 by 5 {
    angle = F64(degrees).to_radians()
    direction = chart.x_axis * angle.cos() + chart.y_axis * angle.sin()
    expect strain_along(tide, chart.center, direction) <= stretch.amount + 1e-6
  }
}

test "each age peaks at 78 to 100% of the slider" (recipe: Recipe, age: Age) {
  set_time_limit(120s)
  (tide, strain) = (Tide.during(recipe, age), F64(recipe.forces_in(age).strain))
  expect 0.78 * strain <= tide.peak <= strain

  // The bulges come to that by themselves, so capping them flattens next to nothing.
  uncapped = Tide { bulges: tide.bulges }
  var strongest = 0.0
  for latitude in 0..=90 by 5 {
    for longitude in 0..360 by 5 {
      place = point_at(F64(latitude), F64(longitude))
      strongest = max(strongest, uncapped.stretch_at(place).amount)
    }
  }

  expect 0.98 * tide.peak <= strongest <= 1.1 * tide.peak
}
