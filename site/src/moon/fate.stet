// What becomes of a scar's own ground. Its stain or ejecta isn't ground.
import ./history { Event, History }
import ./recipe { Recipe }
import ./sphere { radius_km }
import ./strata { maker_of, passes_over }

// A crack's line is tried at points this far apart at most, so that a cut of 5 km always holds one.
const cut_spacing = 4.5 / radius_km

// This many neighboring points are traced back together.
const points_per_group = 32

// This is too slow to work out in each frame, so it covers the whole history, and a story reads the
// part that has happened by its time.
pub data Fate { crossers: List<Size> }

export fn fate_of(recipe: Recipe, index: Size) -> Fate {
  Fate { crossers: crossers_of(History.grow(recipe).events, index) }
}

// `shown` is the start of the history. A crack has its whole length from the moment that it begins.
pub fn Fate.crossers_among(self, shown: [Event]) -> List<Size> {
  @crossers.filter(later => later < shown.size)
}

spec fn has_cut(events: [Event], later: Size, index: Size) -> Bool {
  :crack(crack) = events[later].feature else return false
  any point in crack.line_by(cut_spacing) { maker_of(events[..later], point) == index }
}

// The younger cracks that opened through ground that was still this event's, oldest first.
fn crossers_of(events: [Event], index: Size) -> List<Size> {
  claim every later in result {
    index < later < events.size and has_cut(events, later, index)
  }

  claim every i in 1..result.size { result[i - 1] < result[i] }

  var crossers = List<Size>()
  for later in index + 1..events.size {
    invariant every found in crossers { index < found < later and has_cut(events, found, index) }

    if cuts(events, later, index) { crossers.push(later) }
  }

  crossers
}

fn cuts(events: [Event], later: Size, index: Size) -> Bool {
  claim if result { has_cut(events, later, index) }

  :crack(crack) = events[later].feature else return false
  line = crack.line_by(cut_spacing)
  for group in line.chunks(points_per_group) {
    if not passes_over(events[..later], index, group) { continue }
    if group.any(point => maker_of(events[..later], point) == index) { return true }
  }

  false
}
