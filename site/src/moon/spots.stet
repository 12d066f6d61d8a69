// Where the spot that a scar began at has gone, and whether a crater has buried it.
import ./history { Event }
import ./sphere { Vector }
import ./strata { carried, follow }

// A speck of a scar's ground, which is at `place` after the first `until` events. The next event,
// if there is one, buries it.
pub data Relic { until: Size, place: Vector }

pub spec fn buries(event: Event, place: Vector) -> Bool {
  event.feature is :crater(crater) and crater.covers(place, event.growth)
}

// Whether one of the first `count` events buries the ice that's at `point` before event `first`.
pub spec fn is_buried(events: [Event], count: Int, first: Int, point: Vector) -> Bool {
  any i in first..count { buries(events[i], carried(events[first..i], point)) }
}

// Whether one of the first `count` events buries the spot where a scar began.
pub spec fn is_spot_buried(events: [Event], count: Int, index: Size) -> Bool {
  is_buried(events, count, index + 1, events[index].origin())
}

// Where an event's origin is after all of the later events, even if it's under a crater's floor.
pub fn origin_now(events: [Event], index: Size) -> Vector {
  follow(events[index + 1..], events[index].origin())
}

// The first crater to cover the spot where a scar began, wherever cracks had carried it by then.
// One spot is quick to follow, so this needs no Fate, and sees a growing crater at its size so far.
pub fn burier_of(shown: [Event], index: Size) -> Size? {
  claim (result is not none) == is_spot_buried(shown, shown.size, index)
  claim if result is some(burier) {
    index < burier < shown.size
      and shown[burier].feature is :crater(_)
      and is_spot_buried(shown, burier + 1, index)
      and not is_spot_buried(shown, burier, index)
  }

  origin = shown[index].origin()
  until = relic_from(shown, index + 1, origin).until
  if until < shown.size { until } else { none }
}

// Follows the ice that's at `point` before the event `first`, for as long as it lasts.
pub fn relic_from(events: [Event], first: Size, point: Vector) -> Relic {
  proved require first <= events.size
  claim first <= result.until <= events.size
  claim result.until == events.size or buries(events[result.until], result.place)
  claim every count in 0..=events.size {
    is_buried(events, count, first, point) == (result.until < count)
  }

  var place = point
  for until in first..events.size {
    invariant identical(place, carried(events[first..until], point))
    invariant not is_buried(events, until, first, point)

    event = events[until]
    match event.feature {
      :crack(crack) => place = crack.carry(place, event.growth)
      :crater(crater) => if crater.covers(place, event.growth) { return Relic { until, place } }
    }
  }

  Relic { until: events.size, place }
}
