import ./history { History }
import ./samples { band, crater_at, north_by }
import ./sphere { point_at }

expect place_in_words(point_at(-12.4, 170.6)) == "12°S 171°E"
expect place_in_words(point_at(-0.2, -33.0)) == "0°N 33°W"
expect size_in_words(band()) == "1,470 km long"

expect birth_in_words(crater_at(point_at(5.0, 6.0)), Recipe {})
  == "A comet struck at 5°N 6°E, and dug a bowl 300 km wide."

expect birth_in_words(band(), Recipe {})
  .ends_with("ran 1,470 km, and its banks spread 90 km apart.")

test "a crater on a band's bank is moved by half of the band's width, if it's the older" {
  crater = crater_at(north_by(0.0001))
  expect journey_in_words([crater, band()], 0) == "Younger cracks have since moved that spot 45 km."
  expect journey_in_words([band(), crater], 1) is none
}

test "a strain that's only just past the ice's strength never reads as equal to it" {
  recipe = Recipe { seed: 1, strain: 41, impacts: 0 }
  cracks = History.grow(recipe).events
  expect not cracks.is_empty()
  for crack in cracks {
    expect birth_in_words(crack, recipe).contains("by 41 ppm, past")
  }
}
