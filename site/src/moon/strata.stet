// Reads the ground as a geologist would, by undoing its events from the youngest to the oldest.
import ./bounds { Block }
import ./crack { Crack }
import ./history { Event }
import ./sphere { Vector }

// This many neighboring points are traced back together.
const points_per_group = 64

// Where the ice at `point` was before this event, or none if this event made it.
pub fn rewind(event: Event, point: Vector) -> Vector? {
  match event.feature {
    :crater(crater) => if crater.covers(point, event.growth) { none } else { point }
    :crack(crack) => {
      bank = crack.bank_at(point, event.growth) else return point
      if bank.is_inside() { none } else { bank.before }
    }
  }
}

pub spec fn youngest_over(events: [Event], point: Vector) -> Int? {
  claim if result is some(index) { 0 <= index < events.size }

  youngest = try events.last()
  before = rewind(youngest, point) else return events.size - 1
  youngest_over(events[..events.size - 1], before)
}

// Which event made the ground at `point`. It's none for the original shell.
pub fn maker_of(events: [Event], point: Vector) -> Int? {
  claim result == youngest_over(events, point)

  var place = point
  for index in reverse 0..events.size {
    // Undoing an event that only moved this ice leaves the answer as it was.
    invariant youngest_over(events[..index], place) == youngest_over(events, point)

    place = rewind(events[index], place) else return index
  }

  none
}

// Split a history anywhere. Each younger feature holds exactly the ground that it would hold if
// the older ones had never happened.
pub proof fn older_never_cuts_younger(events: [Event], split: Size, point: Vector) {
  require split <= events.size

  claim match youngest_over(events[split..], point) {
    some(index) => youngest_over(events, point) == split + index
    none => (youngest_over(events, point) else -1) < split
  }

  if split < events.size and rewind(events[events.size - 1], point) is some(before) {
    older_never_cuts_younger(events[..events.size - 1], split, before)
  }
}

pub spec fn carried(events: [Event], point: Vector) -> Vector {
  youngest = events.last() else return point
  before = carried(events[..events.size - 1], point)
  if youngest.feature is :crack(crack) { crack.carry(before, youngest.growth) } else { before }
}

// Where these events take the ice that was at `point` before them.
pub fn follow(events: [Event], point: Vector) -> Vector {
  claim identical(result, carried(events, point))

  var place = point
  for event in events {
    if event.feature is :crack(crack) { place = crack.carry(place, event.growth) }
  }

  place
}

// Those of the points that are on an event's ground. It's quickest if they run along a line.
pub fn ground_among(events: [Event], index: Size, points: [Vector]) -> List<Vector> {
  claim identical(result, points.filter(point => youngest_over(events, point) == index))

  var found = List<Vector>()
  var done: Size = 0
  while done < points.size {
    invariant identical(
      found,
      points[..done].filter(point => youngest_over(events, point) == index),
    )

    group = points[done..min(done + points_per_group, points.size)]
    done += group.size
    if not passes_over(events, index, group) { continue }
    found.append(group.filter(point => maker_of(events, point) == index))
  }

  found
}

// Whether any of these points is on an event's ground, or on younger ground that has covered or
// split it. For points that are close together, this is much quicker than asking for each one's
// maker, since most cracks can be passed over for all of them at once.
fn passes_over(events: [Event], index: Size, points: [Vector]) -> Bool {
  claim result or every point in points { youngest_over(events, point) != index }

  var places = List<Vector>()
  places.extend(points)
  var block = Block.round(places)
  for later in reverse index + 1..events.size {
    invariant places.size == points.size and every place in places { block.holds(place) }
    invariant every i, point in points {
      if youngest_over(events, point) == index {
        youngest_over(events[..later], places[i]) == index
      }
    }

    event = events[later]
    :crack(crack) = event.feature else continue
    if crack.misses(block) { continue }
    if close(crack, event.growth, edit places) { block = Block.round(places) }
  }

  places.any(place => rewind(events[index], place) is none)
}

// Puts each place back where it was before the crack, and says whether any was in its reach.
fn close(crack: Crack, opening: F64, edit places: [Vector]) -> Bool {
  claim every i, place in old places {
    identical(places[i], crack.bank_at(place, opening)?.before else place)
  }

  claim result or identical(places, old places)

  var has_moved = false
  for edit place in places {
    bank = crack.bank_at(place, opening) else continue
    place = bank.before
    has_moved = true
  }

  has_moved
}
