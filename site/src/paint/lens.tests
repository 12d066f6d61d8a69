import ../moon/recipe { Preset, Recipe }
import ../moon/tide { Bulge }

test "where the ice is stretched from north to south, the marks point that way" {
  tide = Tide { bulges: [Bulge { axis: point_at(90.0, 0.0), height: 100.0 }] }
  expect mark_at(tide, point_at(41.0, 0.0), 0.001) == 1.0
  expect mark_at(tide, point_at(39.0, 0.0), 0.001) == 1.0
  expect mark_at(tide, point_at(40.0, 1.0), 0.001) == 0.0
}

test "a mark is a straight bar, along the stretch at its middle" {
  tide = Tide.during(Recipe { ages: [Preset.restless.forces(); 24] }, each(1, 24))
  middle = nearest_mark(point_at(each(-60.0, 0.0, 30.0), each(-100.0, 20.0, 70.0)))
  stretch = tide.stretch_at(middle)
  if stretch.amount <= 0.0 { return }
  across = stretch.direction.cross(middle)
  for part in [-0.9, -0.4, 0.4, 0.9] {
    for (aside, cover) in [(-0.0031, 0.0), (-0.0029, 1.0), (0.0029, 1.0), (0.0031, 0.0)] {
      place = middle + stretch.direction * (part * 0.0006 * stretch.amount) + across * aside
      expect mark_at(tide, place.normalize_or_zero(), 1e-6) == cover
    }
  }
}

test "a locked moon's mark at 0°N 180° isn't bent in the middle, in any age" {
  tide = Tide.during(Recipe { ages: [Preset.locked.forces(); 24] }, each(1..=24))
  for degrees in 5..180 by 10 {
    (north, east) = (F64(degrees).to_radians().cos(), F64(degrees).to_radians().sin())
    eastern_half = mark_at(tide, point_at(north, east - 180.0), 0.001)
    expect eastern_half.is_near(mark_at(tide, point_at(-north, 180.0 - east), 0.001), 1e-9)
  }
}

test "the ages run from violet to yellow, as their key does" {
  expect age_color(1).blue > 2.0 * age_color(1).red and age_color(24).red > 2.0 * age_color(24).blue
  for age in 2..=24 { expect age_color(age).green > age_color(age - 1).green }
}
