// The events of an age take turns, so that each has finished before the next begins.
import ./history { Event, History }
import ./recipe { Age, last_age }

pub const ticks_per_age = 10_000
pub const last_tick = last_age * ticks_per_age

pub type Tick = Int where 0 <= it <= last_tick

pub fn end_of(age: Age) -> Tick { age * ticks_per_age }

pub fn age_at(tick: Tick) -> Age { tick.ceil_div(ticks_per_age) }

// The ticks at which an event begins and ends.
pub fn turn_of(history: History, index: Size) -> (Tick, Tick) {
  age = history.events[index].age
  first = history.count_through(age - 1)
  share = ticks_per_age / (history.count_through(age) - first)
  start = end_of(age - 1) + share * (index - first)
  (start, start + share)
}

// The events that have begun by this tick, of which the last may still be growing.
pub fn events_at(history: History, tick: Tick) -> List<Event> {
  // Whatever the time, it shows the start of the same history, with nothing skipped or reordered.
  claim result.size <= history.events.size
  claim every i, event in result {
    event.age == history.events[i].age and identical(event.feature, history.events[i].feature)
  }

  var begun = List<Event>()
  for index, event in history.events {
    (start, end) = turn_of(history, index)
    if tick <= start { break }
    begun.push(Event { ..event, growth: F64(min(tick, end) - start) / F64(end - start) })
  }

  begun
}
