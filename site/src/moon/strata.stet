// Reads the ground as a geologist would, by undoing its events from the youngest to the oldest.
import math { tau }
import ./crack { Crack }
import ./history { Event }
import ./sphere { Chart, Vector, distance }

// Where the ice at `point` was before this event, or none if this event made it.
pub fn rewind(event: Event, point: Vector) -> Vector? {
  match event.feature {
    :crater(crater) => if crater.covers(point, event.growth) { none } else { point }
    :crack(crack) => {
      bank = crack.bank_at(point, event.growth) else return point
      if bank.is_inside() { none } else { bank.before }
    }
  }
}

spec fn youngest_over(events: [Event], point: Vector) -> Int? {
  youngest = try events.last()
  before = rewind(youngest, point) else return events.size - 1
  youngest_over(events[..events.size - 1], before)
}

// Which event made the ground at `point`. It's none for the original shell.
pub fn maker_of(events: [Event], point: Vector) -> Int? {
  claim result == youngest_over(events, point)

  var place = point
  for index in reverse 0..events.size {
    // Undoing an event that only moved this ice leaves the answer as it was.
    invariant youngest_over(events[..index], place) == youngest_over(events, point)

    place = rewind(events[index], place) else return index
  }

  none
}

// Split a history anywhere. Each younger feature holds exactly the ground that it would hold if
// the older ones had never happened.
pub proof fn older_never_cuts_younger(events: [Event], split: Size, point: Vector) {
  require split <= events.size

  claim match youngest_over(events[split..], point) {
    some(index) => youngest_over(events, point) == split + index
    none => (youngest_over(events, point) else -1) < split
  }

  if split < events.size and rewind(events[events.size - 1], point) is some(before) {
    older_never_cuts_younger(events[..events.size - 1], split, before)
  }
}

// Where these events take the ice that was at `point` before them.
pub fn follow(events: [Event], point: Vector) -> Vector {
  var place = point
  for event in events {
    if event.feature is :crack(crack) { place = crack.carry(place, event.growth) }
  }

  place
}

// The younger cracks that cross an event's outline, oldest first.
pub fn crossers_of(events: [Event], index: Size) -> List<Size> {
  var outline = match events[index].feature {
    :crack(crack) => crack.line()
    :crater(crater) => circle_round(crater.center, crater.radius)
  }

  var crossers = List<Size>()
  for later in index + 1..events.size {
    :crack(crack) = events[later].feature else continue
    if crosses(crack, outline) { crossers.push(later) }
    for edit point in outline { point = crack.carry(point, events[later].growth) }
  }

  crossers
}

fn circle_round(center: Vector, radius: F64) -> List<Vector> {
  chart = Chart.upright(center)
  List.filled_by(33, i => {
    angle = tau * F64(i) / 32.0
    chart.lift(radius * angle.cos(), radius * angle.sin())
  })
}

fn crosses(crack: Crack, outline: [Vector]) -> Bool {
  var last_offset = 0.0
  for point in outline {
    offset = crack.bank_at(point, 0.0)?.offset else 0.0
    if offset * last_offset < 0.0 { return true }
    last_offset = offset
  }

  false
}

// The maker of the ground at `point`. If that's the original shell, it's that of the nearest ground
// within `tolerance`, since a thin crack is hard to point at.
pub fn maker_near(events: [Event], point: Vector, tolerance: F64) -> Int? {
  for ring in 0..=8 {
    for place in circle_round(point, tolerance * F64(ring) / 8.0) {
      if maker_of(events, place) is some(index) { return index }
    }
  }

  none
}
