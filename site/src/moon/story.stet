// Puts an event into words.
import ./history { Event }
import ./recipe { Recipe }
import ./sphere { Vector, distance, latitude_of, longitude_of, radius_km, wrap_longitude }
import ./spots { burier_of, is_spot_buried, origin_now }
import ./tide { Tide, ice_strength }

fn whole(number: F64) -> Int {
  number.round().to_int() else panic("a measurement isn't a number")
}

fn km(length: F64) -> Text { "{whole(length).with_commas()} km" }

pub fn longitude_in_words(longitude: F64) -> Text {
  east = whole(wrap_longitude(longitude))
  if east % 180 == 0 { "{east.abs()}°" } else if east < 0 { "{-east}°W" } else { "{east}°E" }
}

fn place_in_words(place: Vector) -> Text {
  north = whole(latitude_of(place))
  latitude = if north < 0 { "{-north}°S" } else { "{north}°N" }
  "{latitude} {longitude_in_words(longitude_of(place))}"
}

pub fn size_in_words(event: Event) -> Text {
  match event.feature {
    :crack(crack) => "{km(crack.length_km())} long"
    :crater(crater) => "{km(crater.width_km())} wide"
  }
}

pub fn birth_in_words(event: Event, recipe: Recipe) -> Text {
  place = place_in_words(event.origin())
  :crack(crack) =
    event.feature else return "A comet struck at {place}, and dug a bowl {size_in_words(event)}."

  // This is rounded up, so that a strain just past the ice's strength doesn't read as equal to it.
  strain = whole(Tide.during(recipe, event.age).stretch_at(event.origin()).amount.ceil())
  "At {place} the tide stretched the ice by {strain} ppm, past its strength of {ice_strength}. "
    + "The crack ran {km(crack.length_km())}, and its banks spread {km(crack.width_km())} apart."
}

// This is none if the event's origin is still there, within a kilometer of where it was.
pub fn journey_in_words(events: [Event], index: Size) -> Text? {
  // A spot that's gone is said to be buried, so a distance is given only for one that still exists.
  claim (result == "A crater has since buried that spot.")
    == is_spot_buried(events, events.size, index)

  if burier_of(events, index) is not none { return "A crater has since buried that spot." }
  moved = distance(events[index].origin(), origin_now(events, index)) * radius_km
  if moved < 1.0 { none } else { "Younger cracks have since moved that spot {km(moved)}." }
}
