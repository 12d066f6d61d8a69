import ./fate { outcome_of }
import ./history { History }
import ./samples { band, crater_at, north_by, steady }
import ./sphere { point_at }
import ./spots { origin_now }
import ./strata { maker_of }
import ./timeline { Tick, events_at }

expect place_in_words(point_at(-12.4, 170.6)) == "12°S 171°E"
expect place_in_words(point_at(-0.2, -33.0)) == "0°N 33°W"
expect size_in_words(band()) == "1,470 km long"

expect birth_in_words(crater_at(point_at(5.0, 6.0)), Recipe {})
  == "A comet struck at 5°N 6°E, and dug a bowl 300 km wide."

expect birth_in_words(band(), Recipe {})
  .ends_with("ran 1,470 km, and its banks spread 90 km apart.")

// What a story says of its spot, while some of its scar is left.
fn journey_in_words(shown: [Event], index: Size) -> Text? {
  outcome_in_words(outcome_of(shown, index, wiper: none))
}

test "a crater on a band's bank is moved by half of the band's width, if it's the older" {
  crater = crater_at(north_by(0.0001))
  expect journey_in_words([crater, band()], 0) == "Younger cracks have since moved that spot 45 km."
  expect journey_in_words([band(), crater], 1) is none
}

test "a strain that's only just past the ice's strength never reads as equal to it" {
  recipe = steady(seed: 1, strain: 41, impacts: 0)
  cracks = History.grow(recipe).events
  expect not cracks.is_empty()
  for crack in cracks {
    expect birth_in_words(crack, recipe).contains("by 41 ppm, past")
  }
}

// The story follows the spot forward in time, and this reads the ground backward, as a click does.
test "a story tells how far a spot has moved only while it's the scar's own ground" (
  recipe: Recipe,
  tick: Tick,
) {
  set_time_limit(120s)
  shown = events_at(History.grow(recipe), tick)
  for index in 0..shown.size {
    journey = journey_in_words(shown, index) else ""
    if maker_of(shown, origin_now(shown, index)) == index {
      expect journey.is_empty() or journey.starts_with("Younger cracks have since moved that spot")
    } else {
      expect journey == "A crater has since buried that spot."
    }
  }
}
