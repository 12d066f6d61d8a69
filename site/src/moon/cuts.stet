// Which younger cracks have cut a scar's own ground.
import ./history { Event }
import ./sphere { radius_km }
import ./strata { ground_among, youngest_over }

// A crack's line is tried at points this far apart at most, so that a cut of 5 km always holds one.
const cut_spacing = 4.5 / radius_km

pub spec fn has_cut(events: [Event], later: Size, index: Size) -> Bool {
  :crack(crack) = events[later].feature else return false
  any point in crack.line_by(cut_spacing) { youngest_over(events[..later], point) == index }
}

pub spec fn is_oldest_first(indexes: [Size]) -> Bool {
  every later in 0..indexes.size {
    every earlier in 0..later { indexes[earlier] < indexes[later] }
  }
}

// The younger cracks that opened through ground that was still this event's, oldest first.
pub fn crossers_of(events: [Event], index: Size) -> List<Size> {
  claim every later in result {
    index < later < events.size and has_cut(events, later, index)
  }

  claim every later in index + 1..events.size {
    if has_cut(events, later, index) { result.has(later) }
  }

  claim is_oldest_first(result)

  var crossers = List<Size>()
  for later in index + 1..events.size {
    if cuts(events, later, index) { crossers.push(later) }
  }

  crossers
}

fn cuts(events: [Event], later: Size, index: Size) -> Bool {
  claim result == has_cut(events, later, index)

  :crack(crack) = events[later].feature else return false
  not ground_among(events[..later], index, crack.line_by(cut_spacing)).is_empty()
}
