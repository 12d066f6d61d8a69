test "craters are 60 to 510 km wide, and half of them are under about 100" {
  var rng = random.new(1)
  widths = List.filled_by(4000, _ => Crater.strike(edit rng).width_km()).sorted()
  expect 60.0 <= widths[0] < 61.0 and 500.0 < widths[3999] <= 510.0
  expect widths[2000].is_near(102.0, 6.0)
}
