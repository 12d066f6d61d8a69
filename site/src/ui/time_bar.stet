// The time slider, under the eras and a chart of how much happened in each age.
import icons { Icon }
import ../moon/recipe { last_age }
import ../moon/tally { Tally }
import ../moon/timeline { last_tick }
import ../state/making
import ../state/playback
import ../state/tuning

pub view TimeBar() {
  <section class="time-bar" aria-label="Time">
    <p class="chart-key">
      <span class="for-cracks">"Cracks"</span><span class="for-craters">"Craters"</span>
    </p>
    <button class="primary" on.click={playback.play_or_pause()}>
      if playback.is_playing {
        <Icon name={icons.pause}/>
        "Pause"
      } else {
        <Icon name={icons.play}/>
        if playback.tick == last_tick { "Grow it again" } else { "Play" }
      }
    </button>
    <div class="track">
      <EraStrip/>
      <Activity/>
      <AgeSlider/>
    </div>
    <p class="age">
      "{playback.words_before_age} "
      <strong>"{playback.age}"</strong>
      if not playback.is_partway { " of {last_age}" }
    </p>
  </section>
}

// A slider has no input event unless its value changes, so presses are heard too. They finish the
// age that it's already at. A finger counts only once it lifts, since it may be starting a scroll.
view AgeSlider() {
  <input
    type="range"
    aria-label="Age"
    min="0"
    max={last_age}
    value={playback.age}
    on.input={playback.show_age(value)}
    on.pointerdown={if event.button == 0 and not event.touch { playback.finish_age() }}
    on.pointerup={if event.touch { playback.finish_age() }}
    on.keydown={
      if event.key is "End" | "ArrowRight" | "ArrowUp" | "PageUp" { playback.finish_age() }
    }
  />
}

view EraStrip() {
  <div class="era-strip" role="group" aria-label="Eras along the chart">
    for index, era in making.eras.all key index {
      <button
        class="plain"
        style.flex-grow="{making.eras.length_of(index)}"
        aria-label={making.eras.title_of(index)}
        aria-pressed={index == tuning.index}
        on.click={tuning.select(index)}
      >
        <span class="span">{making.eras.span_of(index)}</span>
        <span class="start">"{era.start}"</span>
      </button>
    }
  </div>
}

view Activity() {
  live tallies = List.filled_by(last_age + 1, age => {
    Tally.of(making.history.events.filter(event => event.age == age))
  })

  live tallest = max(@tallies.map(tally => tally.cracks + tally.craters).max() else 0, 1)

  <svg viewBox="0 0 {last_age + 1} {@tallest}" preserveAspectRatio="none" aria-hidden="true">
    <rect
      class="selected-era"
      x={tuning.era.start}
      width={making.eras.length_of(tuning.index)}
      height={@tallest}
    />
    for age, tally in @tallies key age {
      x = F64(age) + 0.2
      <g class.future={age > playback.age}>
        <rect class="cracks" x={x} y={@tallest - tally.cracks} width="0.6" height={tally.cracks}/>
        <rect
          class="craters"
          x={x}
          y={@tallest - tally.cracks - tally.craters}
          width="0.6"
          height={tally.craters}
        />
      </g>
    }
  </svg>
}
