// Which time is being shown.
import ../moon/recipe { Age }
import ../moon/timeline { Tick, age_at, end_of, events_at, last_tick, ticks_per_age, turn_of }
import ./making

const ms_per_age = 1250.0
const ms_per_replay = 2500.0

data Run { to: Tick, ticks_per_ms: F64 }

pub var tick: Tick = last_tick
var run: Run? = none

pub live age = age_at(@tick)
pub live is_playing = @run is not none

// An age that's playing never counts as finished, or the page's words would flicker at its end.
pub live is_partway = if @is_playing {
  @age > 0
} else {
  not timeline.is_age_finished(making.history, @tick)
}

pub live words_before_age = if @is_partway { "During age" } else { "Age" }

// All that has happened so far, oldest first.
pub live events = events_at(making.history, @tick)

pub fn show_age(shown: Age) {
  pause()
  @tick = end_of(shown)
}

pub fn finish_age() { show_age(@age) }

pub fn pause() { @run = none }

pub fn play_or_pause() {
  if @is_playing { return pause() }
  if @tick == last_tick { @tick = 0 }
  @run = Run { to: last_tick, ticks_per_ms: F64(ticks_per_age) / ms_per_age }
}

// Goes back to an event, and plays just that one slowly.
pub fn replay(index: Size) {
  (start, end) = turn_of(making.history, index)
  @tick = start + 1
  @run = Run { to: end, ticks_per_ms: F64(end - start) / ms_per_replay }
}

task advance {
  run while @is_playing

  var last_frame = await Window.next_frame()
  loop {
    now = await Window.next_frame()
    Run { to, ticks_per_ms } = @run else return

    // A hidden tab gets no frames, and shouldn't leap ahead when it's shown again.
    ticks = (min(now - last_frame, 250.0) * ticks_per_ms).round().to_int_clamped(1, last_tick)
    last_frame = now
    @tick = min(@tick + ticks, to)
    if @tick == to { pause() }
  }
}
