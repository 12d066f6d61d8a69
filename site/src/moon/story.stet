// Puts an event into words.
import ./fate { Outcome }
import ./history { Event }
import ./recipe { Recipe }
import ./sphere { Vector, latitude_of, longitude_of, wrap_longitude }
import ./tide { Tide, ice_strength }

fn rounded(number: F64) -> Int {
  number.round().to_int() else panic("a measurement isn't a number")
}

fn km(length: F64) -> Text { "{rounded(length).with_commas()} km" }

pub fn longitude_in_words(longitude: F64) -> Text {
  east = rounded(wrap_longitude(longitude))
  if east % 180 == 0 { "{east.abs()}°" } else if east < 0 { "{-east}°W" } else { "{east}°E" }
}

fn place_in_words(place: Vector) -> Text {
  north = rounded(latitude_of(place))
  latitude = if north < 0 { "{-north}°S" } else { "{north}°N" }
  "{latitude} {longitude_in_words(longitude_of(place))}"
}

pub fn size_in_words(event: Event) -> Text {
  match event.feature {
    :crack(crack) => "{km(crack.length_km())} long"
    :crater(crater) => "{km(crater.width_km())} wide"
  }
}

pub fn birth_in_words(event: Event, recipe: Recipe) -> Text {
  place = place_in_words(event.origin())
  :crack(crack) =
    event.feature else return "A comet struck at {place}, and dug a bowl {size_in_words(event)}."

  // This is rounded up, so that a strain just past the ice's strength doesn't read as equal to it.
  strain = rounded(Tide.during(recipe, event.age).stretch_at(event.origin()).amount.ceil())
  "At {place} the tide stretched the ice by {strain} ppm, past its strength of {ice_strength}. "
    + "The crack ran {km(crack.length_km())}, and its banks spread {km(crack.width_km())} apart."
}

pub fn outcome_in_words(outcome: Outcome) -> Text? {
  claim (result == "A crater has since buried that spot.") == (outcome is :buried(_))

  match outcome {
    :wiped_out(_) => "Nothing of it is left."
    :buried(_) => "A crater has since buried that spot."
    :moved(length) => "Younger cracks have since moved that spot {km(length)}."
    :unmoved => none
  }
}
