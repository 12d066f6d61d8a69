import ./history { History }
import ./recipe { Recipe }
import ./samples { band, crater_at, north_by }
import ./strata { maker_of }
import ./timeline { Tick, events_at }

test "a spot is buried by the first younger crater that covers it, and not by ejecta" {
  (scar, cover) = (crater_at(north_by(0.0)), crater_at(north_by(0.09)))
  expect burier_of([scar], 0) is none and burier_of([cover, scar], 1) is none
  expect burier_of([scar, crater_at(north_by(0.101))], 0) is none
  expect burier_of([scar, crater_at(north_by(0.101)), cover, scar], 0) == 2
}

test "a spot is buried where a band has carried it to, and not where it began" {
  scar = crater_at(north_by(0.0001))
  expect burier_of([scar, band(), crater_at(north_by(0.0), radius: 0.02)], 0) is none
  expect burier_of([scar, band(), crater_at(north_by(0.03), radius: 0.02)], 0) == 2
}

test "a growing crater buries a spot from the moment that it reaches it" {
  (scar, cover) = (crater_at(north_by(0.03)), crater_at(north_by(0.0)))
  expect burier_of([scar, Event { ..cover, growth: 0.29 }], 0) is none
  expect burier_of([scar, Event { ..cover, growth: 0.31 }], 0) == 1
}

// Whose ground is where a scar's spot would be, after these events.
fn maker_at_spot(events: [Event], index: Size) -> Int? {
  maker_of(events, follow(events[index + 1..], events[index].origin()))
}

test "the crater that's named is the one that took the spot from its scar" (
  recipe: Recipe,
  tick: Tick,
) {
  set_time_limit(120s)
  shown = events_at(History.grow(recipe), tick)
  for index in 0..shown.size {
    burier = burier_of(shown, index)
    expect maker_at_spot(shown[..(burier else shown.size)], index) == index
    if burier is some(crater) { expect maker_at_spot(shown[..=crater], index) == crater }
  }
}
