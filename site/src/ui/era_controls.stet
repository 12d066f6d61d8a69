// The controls that choose an era, and those that change the whole moon.
import icons { Icon }
import widgets/tabs
import ../state/making
import ../state/playback
import ../state/tuning
import ./forces { ForceControls }

pub view EraControls() {
  count = making.eras.all.size

  <section class="stack eras" aria-label="Forces">
    <tabs.Tabs
      id="eras"
      aria-label="Eras, by their ages"
      hidden={count == 1}
      items={List.filled_by(count, index => Size(index))}
      selected={tuning.index}
      on.select={tuning.select(value)}
    >
      view label(index) { {making.eras.span_of(index)} }
    </tabs.Tabs>
    <tabs.Panel id="eras" class="stack">
      <header>
        <h2>{making.eras.title_of(tuning.index)}</h2>
        <Standing/>
      </header>
      <ForceControls/>
    </tabs.Panel>
    <div class="whole-moon" role="group" aria-label="Whole moon">
      <button on.click={making.reseed()}><Icon name={icons.dices}/>"Another moon"</button>
    </div>
  </section>
}

// There's always a line here, so that the sliders below don't jump as the age changes.
view Standing() {
  if playback.age < tuning.era.start {
    <p class="warning">"This era hasn't begun at age {playback.age}."</p>
  } else {
    <p class="muted">"Era {tuning.index + 1} of {making.eras.all.size}"</p>
  }
}
