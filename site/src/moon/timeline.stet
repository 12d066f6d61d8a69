// The events of an age take turns, so that each has finished before the next begins.
import ./history { Event, History }
import ./recipe { Age, last_age }

pub const ticks_per_age = 10_000
pub const last_tick = last_age * ticks_per_age

pub type Tick = Int where 0 <= it <= last_tick

pub fn end_of(age: Age) -> Tick { age * ticks_per_age }

pub fn age_at(tick: Tick) -> Age { tick.ceil_div(ticks_per_age) }

// The ticks at which an event begins and ends.
pub fn turn_of(history: History, index: Size) -> (Tick, Tick) {
  require index < history.events.size

  // Every event has some time of its own, within its age.
  claim never panics
  spec own_age = history.events[index].age
  claim end_of(own_age - 1) <= result.0 < result.1 <= end_of(own_age)

  age = history.events[index].age
  first = history.count_through(age - 1)
  share = ticks_per_age / (history.count_through(age) - first)
  start = end_of(age - 1) + share * (index - first)
  (start, start + share)
}

pub proof fn turns_never_overlap(history: History, earlier: Size, later: Size) {
  require earlier < later < history.events.size

  claim turn_of(history, earlier).1 <= turn_of(history, later).0
}

// The events that have begun by this tick, of which the last may still be growing.
pub fn events_at(history: History, tick: Tick) -> List<Event> {
  // Whatever the time, it shows the start of the same history, with nothing skipped or reordered.
  claim result.size <= history.events.size
  claim every i, event in result {
    event.age == history.events[i].age and identical(event.feature, history.events[i].feature)
  }

  // An event shows once its turn has begun, and is whole once that's over.
  claim every i in 0..history.events.size { (i < result.size) == (turn_of(history, i).0 < tick) }
  claim every i, event in result {
    0.0 < event.growth <= 1.0 and (event.growth == 1.0) == (turn_of(history, i).1 <= tick)
  }

  // However the turns are shared out, all of a past age is there, and none of a future one.
  claim every i, event in history.events {
    if end_of(event.age) <= tick { i < result.size and result[i].growth == 1.0 }
  }

  claim every event in result { event.age <= age_at(tick) }

  // Only the youngest is ever unfinished.
  claim every i in 0..result.size - 1 { result[i].growth == 1.0 }

  var begun = List<Event>()
  for index, event in history.events {
    (start, end) = turn_of(history, index)
    if tick <= start { break }
    begun.push(Event { ..event, growth: part_done(min(tick, end) - start, end - start) })
  }

  begun
}

// Whether all that happens in this tick's age has happened.
pub fn is_age_finished(history: History, tick: Tick) -> Bool {
  spec shown = events_at(history, tick)
  claim result == every i, event in history.events {
    if event.age <= age_at(tick) { i < shown.size and shown[i].growth == 1.0 }
  }

  count = history.count_through(age_at(tick))
  count == 0 or turn_of(history, count - 1).1 <= tick
}

fn part_done(ticks: Int, length: Int) -> F64 {
  proved require 0 < ticks <= length <= ticks_per_age
  claim 0.0 < result <= 1.0 and (result == 1.0) == (ticks == length)

  F64(ticks) / F64(length)
}
