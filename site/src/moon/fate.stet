// What becomes of a scar's own ground, as its story needs it. Its stain or ejecta isn't ground.
import ./cuts { crossers_of, has_cut, is_oldest_first }
import ./history { Event, History }
import ./recipe { Recipe }
import ./remains { is_gone, last_relic_of }
import ./sphere { distance, radius_km }
import ./spots { Relic, burier_of, is_spot_buried, origin_now }
import ./strata { rewind }

// This is too slow to work out in each frame, so it covers the whole history, and a story reads the
// part that has happened by its time.
pub data Fate { crossers: List<Size>, last_relic: Relic }

export fn fate_of(recipe: Recipe, index: Size) -> Fate { Fate(History.grow(recipe).events, index) }

fn Fate.new(events: [Event], index: Size) -> Fate {
  // After any number of events, a story lists just the cracks that have cut its scar.
  claim every count in index + 1..=events.size {
    every later: Size {
      result.crossers_among(events[..count]).has(later)
        == (index < later < count and has_cut(events, later, index))
    }
  }

  claim every count in index + 1..=events.size {
    is_oldest_first(result.crossers_among(events[..count]))
  }

  // It calls the scar wiped out exactly if it's gone, and names the crater that made it so.
  claim every count in index + 1..=events.size {
    (result.wiper_among(events[..count]) is not none) == is_gone(events, count, index)
  }

  claim every count in index + 1..=events.size {
    if result.wiper_among(events[..count]) is some(wiper) {
      index < wiper < count
        and events[wiper].feature is :crater(_)
        and is_gone(events, wiper + 1, index)
        and not is_gone(events, wiper, index)
    }
  }

  crossers = crossers_of(events, index)
  Fate { last_relic: last_relic_of(events, index, crossers), crossers }
}

// `shown` is the start of the history. A crack has its whole length from the moment that it begins.
pub fn Fate.crossers_among(self, shown: [Event]) -> List<Size> {
  claim every later: Size {
    result.has(later) == (later < shown.size and @crossers.has(later))
  }

  claim if is_oldest_first(@crossers) { is_oldest_first(result) }

  @crossers.filter(later => later < shown.size)
}

// The crater that took the last of the scar's ground, once it has grown wide enough to do so.
pub fn Fate.wiper_among(self, shown: [Event]) -> Size? {
  Relic { until, place } = @last_relic
  if rewind(try shown.get(until), place) is none { until } else { none }
}

// The one thing that a story says has become of its scar. `by` is a crater.
pub type Outcome = wiped_out(by: Size) | buried(by: Size) | moved(km: F64) | unmoved

// `wiper` is what the scar's Fate gives for these events. A move of under a kilometer isn't told.
pub fn outcome_of(shown: [Event], index: Size, wiper: Size?) -> Outcome {
  // A spot that's gone is said to be buried, so a distance is given only for one that still exists.
  claim (result is :buried(_)) == (wiper is none and is_spot_buried(shown, shown.size, index))
  claim match result {
    :wiped_out(crater) => wiper == crater
    :buried(crater) => burier_of(shown, index) == crater
    else => wiper is none
  }

  if wiper is some(crater) { return :wiped_out(crater) }
  if burier_of(shown, index) is some(crater) { return :buried(crater) }
  km = distance(shown[index].origin(), origin_now(shown, index)) * radius_km
  if km < 1.0 { :unmoved } else { :moved(km) }
}
