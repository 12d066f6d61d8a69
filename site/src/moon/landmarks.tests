import ./eras { Life }
import ./history { History }
import ./recipe { Drift, Impacts, Recipe, Strain }
import ./samples { band, crater_at, north_by, opening_craters, steady }
import ./sphere { distance, latitude_of, longitude_of, point_at }
import ./strata { maker_of, rewind }
import ./timeline { Tick, end_of, events_at, turn_of }

fn landmarks_at(recipe: Recipe, tick: Tick) -> List<Landmark> {
  landmarks_among(events_at(History.grow(recipe), tick), recipe.seed)
}

fn names_at(recipe: Recipe, tick: Tick) -> List<Text> {
  landmarks_at(recipe, tick).map(landmark => landmark.name)
}

// Whether that name is within a degree of the place at the end of an age.
fn is_named(recipe: Recipe, age: Int, name: Str, north: F64, east: F64) -> Bool {
  landmarks_at(recipe, end_of(age)).any(landmark => {
    landmark.name == name
      and (latitude_of(landmark.spot) - north).abs() < 1.0
      and (longitude_of(landmark.spot) - east).abs() < 1.0
  })
}

test "the opening moon has eight great craters, and had others at age 12" {
  expect names_at(steady(), end_of(24)) == opening_craters.map(((name, _, _)) => name)
  for (name, north, east) in opening_craters { expect is_named(steady(), 24, name, north, east) }
  expect names_at(steady(), end_of(12)).join(" ")
    == "Ulis Isaine Saruna Calis Elemar Elith Delaine Arwen"
}

test "a moon with few craters names them all, and one with none names nothing" {
  expect names_at(steady(strain: 0, impacts: 1), end_of(3)).size == 3
  expect names_at(steady(), 0).is_empty() and names_at(steady(impacts: 0), end_of(24)).is_empty()
}

test "Sarael takes Calis's place at the moment that it's whole" {
  (_, end) = turn_of(History.grow(steady()), 263)
  (growing, whole) = (names_at(steady(), end - 1), names_at(steady(), end))
  expect growing.has("Calis") and not growing.has("Sarael")
  expect whole.has("Sarael") and not whole.has("Calis")
}

test "Uleda is named until Erion buries its spot" {
  battered = steady(strain: 44, impacts: 12, drift: 10)
  expect is_named(battered, 4, "Uleda", -32.0, -9.0)
  expect not names_at(battered, end_of(5)).has("Uleda")
  expect is_named(battered, 24, "Duneda", -88.0, 17.0)
}

test "Amith's spot is two degrees west of where it struck" {
  expect is_named(Life.freezing.eras().recipe(6), 24, "Amith", 4.0, 115.0)
}

test "the older of two equal craters comes first, and gets the last place" {
  events = List.filled_by(30, i => {
    crater_at(point_at(0.0, 12.0 * F64(i)), radius: if i == 20 { 0.06 } else { 0.05 })
  })

  expect great_craters(events) == [20, 0, 1, 2, 3, 4, 5, 6]
}

test "a growing crater buries a spot once it reaches it, wherever a crack has carried that" {
  // The band takes the spot from 0.1 to 0.1212, which is 0.0288 from the second crater's center.
  (older, younger) = (crater_at(north_by(0.1)), crater_at(north_by(0.15), radius: 0.04))
  expect great_craters([older, younger]) == [0, 1]
  expect great_craters([older, band(), Event { ..younger, growth: 0.7 }]) == [0]
  expect great_craters([older, band(), Event { ..younger, growth: 0.75 }]) == []
  expect great_craters([older, band(), younger]) == [2]
}

// The painter's way, which undoes the events, where a landmark's spot is carried forward.
test "a spot is its crater's own ground, and goes back to where it struck" (
  seed: Seed,
  strain: Strain,
  impacts: Impacts,
  drift: Drift,
  tick: Tick,
) {
  shown = events_at(History.grow(steady(seed, strain, impacts, drift)), tick)
  landmarks = landmarks_among(shown, seed)
  for rank, index in great_craters(shown) {
    var place = landmarks[rank].spot
    expect maker_of(shown, place) == index
    for event in reverse shown[index + 1..] { place = rewind(event, place) else panic("buried") }
    expect distance(place, shown[index].origin()) < 1e-6
  }
}
