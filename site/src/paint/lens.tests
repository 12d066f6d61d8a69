import ../moon/tide { Bulge }

test "where the ice is stretched from north to south, the marks point that way" {
  tide = Tide { bulges: [Bulge { axis: point_at(90.0, 0.0), height: 100.0 }] }
  expect mark_at(tide, point_at(41.0, 0.0), 0.001) == 1.0
  expect mark_at(tide, point_at(39.0, 0.0), 0.001) == 1.0
  expect mark_at(tide, point_at(40.0, 1.0), 0.001) == 0.0
}

test "the ages run from violet to yellow, as their key does" {
  expect age_color(1).blue > 2.0 * age_color(1).red and age_color(24).red > 2.0 * age_color(24).blue
  for age in 2..=24 { expect age_color(age).green > age_color(age - 1).green }
}
