// What becomes of a scar's own ground. Its stain or ejecta isn't ground.
import ./history { Event, History }
import ./recipe { Recipe }
import ./sphere { Vector, distance, radius_km }
import ./strata { carried, maker_of, passes_over, rewind, youngest_over }

// A crack's line is tried at points this far apart at most, so that a cut of 5 km always holds one.
const cut_spacing = 4.5 / radius_km

// An edge is tried more closely, since later cracks can stretch a small remnant out to 5 km.
const edge_spacing = 1.0 / radius_km

// A point this far from an edge is safely on one side of it.
const hair = 0.001 / radius_km

// This many neighboring points are traced back together.
const points_per_group = 64

// A speck of a scar's ground, which is at `place` after the first `until` events. The next event,
// if there is one, buries it.
pub data Relic { until: Size, place: Vector }

// This is too slow to work out in each frame, so it covers the whole history, and a story reads the
// part that has happened by its time.
pub data Fate { crossers: List<Size>, last_relic: Relic }

export fn fate_of(recipe: Recipe, index: Size) -> Fate { Fate(History.grow(recipe).events, index) }

fn Fate.new(events: [Event], index: Size) -> Fate {
  // After any number of events, a story lists just the cracks that have cut its scar.
  claim every count in index + 1..=events.size {
    every later: Size {
      result.crossers_among(events[..count]).has(later)
        == (index < later < count and has_cut(events, later, index))
    }
  }

  claim every count in index + 1..=events.size {
    is_oldest_first(result.crossers_among(events[..count]))
  }

  // It calls the scar wiped out exactly if it's gone, and names the crater that made it so.
  claim every count in index + 1..=events.size {
    (result.wiper_among(events[..count]) is not none) == is_gone(events, count, index)
  }

  claim every count in index + 1..=events.size {
    if result.wiper_among(events[..count]) is some(wiper) {
      index < wiper < count
        and events[wiper].feature is :crater(_)
        and is_gone(events, wiper + 1, index)
        and not is_gone(events, wiper, index)
    }
  }

  crossers = crossers_of(events, index)
  Fate { last_relic: last_relic_of(events, index, crossers), crossers }
}

// `shown` is the start of the history. A crack has its whole length from the moment that it begins.
pub fn Fate.crossers_among(self, shown: [Event]) -> List<Size> {
  claim every later: Size {
    result.has(later) == (later < shown.size and @crossers.has(later))
  }

  claim if is_oldest_first(@crossers) { is_oldest_first(result) }

  @crossers.filter(later => later < shown.size)
}

// The crater that took the last of the scar's ground, once it has grown wide enough to do so.
pub fn Fate.wiper_among(self, shown: [Event]) -> Size? {
  Relic { until, place } = @last_relic
  if rewind(try shown.get(until), place) is none { until } else { none }
}

// The first crater to cover the spot where a scar began, wherever cracks had carried it by then.
// One spot is quick to follow, so this needs no Fate, and sees a growing crater at its size so far.
pub fn burier_of(shown: [Event], index: Size) -> Size? {
  claim (result is not none) == is_spot_buried(shown, shown.size, index)
  claim if result is some(burier) {
    index < burier < shown.size
      and shown[burier].feature is :crater(_)
      and is_spot_buried(shown, burier + 1, index)
      and not is_spot_buried(shown, burier, index)
  }

  origin = shown[index].origin()
  until = relic_from(shown, index + 1, origin).until
  if until < shown.size { until } else { none }
}

spec fn has_cut(events: [Event], later: Size, index: Size) -> Bool {
  :crack(crack) = events[later].feature else return false
  any point in crack.line_by(cut_spacing) { youngest_over(events[..later], point) == index }
}

spec fn is_oldest_first(indexes: [Size]) -> Bool {
  every later in 0..indexes.size {
    every earlier in 0..later { indexes[earlier] < indexes[later] }
  }
}

// The younger cracks that opened through ground that was still this event's, oldest first.
fn crossers_of(events: [Event], index: Size) -> List<Size> {
  claim every later in result {
    index < later < events.size and has_cut(events, later, index)
  }

  claim every later in index + 1..events.size {
    if has_cut(events, later, index) { result.has(later) }
  }

  claim is_oldest_first(result)

  var crossers = List<Size>()
  for later in index + 1..events.size {
    invariant every found in crossers { index < found < later and has_cut(events, found, index) }

    if cuts(events, later, index) { crossers.push(later) }
  }

  crossers
}

fn cuts(events: [Event], later: Size, index: Size) -> Bool {
  claim result == has_cut(events, later, index)

  :crack(crack) = events[later].feature else return false
  not ground_among(events[..later], index, crack.line_by(cut_spacing)).is_empty()
}

spec fn buries(event: Event, place: Vector) -> Bool {
  event.feature is :crater(crater) and crater.covers(place, event.growth)
}

// Whether one of the first `count` events buries the ice that's at `point` before event `first`.
spec fn is_buried(events: [Event], count: Int, first: Int, point: Vector) -> Bool {
  any i in first..count { buries(events[i], carried(events[first..i], point)) }
}

// Whether one of the first `count` events buries the spot where a scar began.
pub spec fn is_spot_buried(events: [Event], count: Int, index: Size) -> Bool {
  is_buried(events, count, index + 1, events[index].origin())
}

// Whether an event's outline can be an edge of the scar's ground.
spec fn shapes(events: [Event], shaper: Size, index: Size) -> Bool {
  shaper == index or events[shaper].feature is :crater(_) or has_cut(events, shaper, index)
}

// Whether the first `count` events bury every speck of the scar's ground along one event's outline.
spec fn is_edge_buried(events: [Event], count: Int, shaper: Size, index: Size) -> Bool {
  every point in outline_of(events[shaper], margin: if shaper == index { -hair } else { hair }) {
    youngest_over(events[..=shaper], point) != index or is_buried(events, count, shaper + 1, point)
  }
}

// Whether the first `count` events bury the scar's origin, and all of its edges.
spec fn is_gone(events: [Event], count: Int, index: Size) -> Bool {
  is_spot_buried(events, count, index) and every shaper in index..events.size {
    if shapes(events, shaper, index) { is_edge_buried(events, count, shaper, index) }
  }
}

// A relic shows that its scar isn't gone yet.
spec fn Relic.is_of(self, events: [Event], index: Size) -> Bool {
  index < @until <= events.size
    and not is_gone(events, @until, index)
    and (@until == events.size or buries(events[@until], @place))
}

// The speck of an event's ground that lasts longest. Whatever is left of the ground has an edge,
// which lies along its own outline, a younger crater's rim, or the bank of a crack that cut it. So
// only those are searched, which finds even a thin sliver.
fn last_relic_of(events: [Event], index: Size, crossers: [Size]) -> Relic {
  proved require every later in index + 1..events.size {
    crossers.has(later) == has_cut(events, later, index)
  }

  claim result.is_of(events, index)
  claim result.until == events.size or is_gone(events, result.until + 1, index)

  var last = relic_from(events, index + 1, events[index].origin())
  if last.until == events.size { return last }
  for shaper in index..events.size {
    invariant last.is_of(events, index) and last.until < events.size
    invariant is_spot_buried(events, last.until + 1, index)
    invariant every done in index..shaper {
      if shapes(events, done, index) { is_edge_buried(events, last.until + 1, done, index) }
    }

    event = events[shaper]
    if shaper > index and event.feature is :crack(_) and not crossers.has(shaper) { continue }
    edge = outline_of(event, margin: if shaper == index { -hair } else { hair })
    specks = ground_among(events[..=shaper], index, edge)
    spec so_far = last.until
    for at, speck in specks {
      invariant last.is_of(events, index) and so_far <= last.until < events.size
      invariant every done in specks[..at] { is_buried(events, last.until + 1, shaper + 1, done) }

      relic = relic_from(events, shaper + 1, speck)
      prove not is_edge_buried(events, relic.until, shaper, index)
      if relic.until == events.size { return relic }
      if relic.burial_order(events) > last.burial_order(events) { last = relic }
    }
  }

  last
}

fn outline_of(event: Event, margin: F64) -> List<Vector> {
  match event.feature {
    :crack(crack) => crack.banks_by(edge_spacing, margin)
    :crater(crater) => crater.rim_by(edge_spacing, margin)
  }
}

// Follows the ice that's at `point` before the event `first`, for as long as it lasts.
fn relic_from(events: [Event], first: Size, point: Vector) -> Relic {
  proved require first <= events.size
  claim first <= result.until <= events.size
  claim result.until == events.size or buries(events[result.until], result.place)
  claim every count in 0..=events.size {
    is_buried(events, count, first, point) == (result.until < count)
  }

  var place = point
  for until in first..events.size {
    invariant identical(place, carried(events[first..until], point))
    invariant not is_buried(events, until, first, point)

    event = events[until]
    match event.feature {
      :crack(crack) => place = crack.carry(place, event.growth)
      :crater(crater) => if crater.covers(place, event.growth) { return Relic { until, place } }
    }
  }

  Relic { until: events.size, place }
}

// A crater grows from its center, so it takes the farthest speck last.
fn Relic.burial_order(self, events: [Event]) -> (Size, F64) {
  (@until, distance(@place, events[@until].origin()))
}

// Those of the points that are on an event's ground. It's quickest if they run along a line.
fn ground_among(events: [Event], index: Size, points: [Vector]) -> List<Vector> {
  claim identical(result, points.filter(point => youngest_over(events, point) == index))

  var found = List<Vector>()
  var done: Size = 0
  while done < points.size {
    invariant identical(
      found,
      points[..done].filter(point => youngest_over(events, point) == index),
    )

    group = points[done..min(done + points_per_group, points.size)]
    done += group.size
    if not passes_over(events, index, group) { continue }
    found.append(group.filter(point => maker_of(events, point) == index))
  }

  found
}
