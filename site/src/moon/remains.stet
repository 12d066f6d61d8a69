// Whether any of a scar's ground is left, and which speck of it lasts longest.
import ./cuts { has_cut }
import ./history { Event }
import ./sphere { Vector, distance, radius_km }
import ./spots { Relic, buries, is_buried, is_spot_buried, relic_from }
import ./strata { ground_among, youngest_over }

// An edge is tried this closely, since later cracks can stretch a small remnant out to 5 km.
const edge_spacing = 1.0 / radius_km

// A point this far from an edge is safely on one side of it.
const hair = 0.001 / radius_km

// Whether an event's outline can be an edge of the scar's ground.
spec fn shapes(events: [Event], shaper: Size, index: Size) -> Bool {
  shaper == index or events[shaper].feature is :crater(_) or has_cut(events, shaper, index)
}

// Whether the first `count` events bury every speck of the scar's ground along one event's outline.
spec fn is_edge_buried(events: [Event], count: Int, shaper: Size, index: Size) -> Bool {
  every point in outline_of(events[shaper], margin: if shaper == index { -hair } else { hair }) {
    youngest_over(events[..=shaper], point) != index or is_buried(events, count, shaper + 1, point)
  }
}

// Whether the first `count` events bury the scar's origin, and all of its edges.
pub spec fn is_gone(events: [Event], count: Int, index: Size) -> Bool {
  is_spot_buried(events, count, index) and every shaper in index..events.size {
    if shapes(events, shaper, index) { is_edge_buried(events, count, shaper, index) }
  }
}

// A relic shows that its scar isn't gone yet.
spec fn is_relic_of(relic: Relic, events: [Event], index: Size) -> Bool {
  index < relic.until <= events.size
    and not is_gone(events, relic.until, index)
    and (relic.until == events.size or buries(events[relic.until], relic.place))
}

// The speck of an event's ground that lasts longest. Whatever is left of the ground has an edge,
// which lies along its own outline, a younger crater's rim, or the bank of a crack that cut it. So
// only those are searched, which finds even a thin sliver.
pub fn last_relic_of(events: [Event], index: Size, crossers: [Size]) -> Relic {
  proved require every later in index + 1..events.size {
    crossers.has(later) == has_cut(events, later, index)
  }

  claim is_relic_of(result, events, index)
  claim result.until == events.size or is_gone(events, result.until + 1, index)

  var last = relic_from(events, index + 1, events[index].origin())
  if last.until == events.size { return last }
  for shaper in index..events.size {
    invariant every done in index..shaper {
      if shapes(events, done, index) { is_edge_buried(events, last.until + 1, done, index) }
    }

    event = events[shaper]
    if shaper > index and event.feature is :crack(_) and not crossers.has(shaper) { continue }
    edge = outline_of(event, margin: if shaper == index { -hair } else { hair })
    specks = ground_among(events[..=shaper], index, edge)
    spec so_far = last.until
    for at, speck in specks {
      invariant is_relic_of(last, events, index) and so_far <= last.until < events.size
      invariant every done in specks[..at] { is_buried(events, last.until + 1, shaper + 1, done) }

      relic = relic_from(events, shaper + 1, speck)
      prove not is_edge_buried(events, relic.until, shaper, index)
      if relic.until == events.size { return relic }
      if burial_order(relic, events) > burial_order(last, events) { last = relic }
    }
  }

  last
}

fn outline_of(event: Event, margin: F64) -> List<Vector> {
  match event.feature {
    :crack(crack) => crack.banks_by(edge_spacing, margin)
    :crater(crater) => crater.rim_by(edge_spacing, margin)
  }
}

// A crater grows from its center, so it takes the farthest speck last.
fn burial_order(relic: Relic, events: [Event]) -> (Size, F64) {
  (relic.until, distance(relic.place, events[relic.until].origin()))
}
