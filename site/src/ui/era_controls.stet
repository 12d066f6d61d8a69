// The controls that choose, start, move and remove eras, and those that change the whole moon.
import icons { Icon }
import widgets/menus
import widgets/tabs
import ../moon/eras { Life }
import ../moon/recipe { last_age }
import ../state/making
import ../state/playback
import ../state/tuning
import ./forces { ForceControls, Slider }

pub view EraControls() {
  count = making.eras.all.size

  <section class="stack eras" aria-label="Forces">
    <tabs.Tabs
      id="eras"
      aria-label="Eras, by their ages"
      hidden={count == 1}
      items={List.filled_by(count, index => Size(index))}
      selected={tuning.index}
      on.select={tuning.select(value)}
    >
      view label(index) { {making.eras.span_of(index)} }
    </tabs.Tabs>
    <tabs.Panel id="eras" class="stack">
      <header>
        <h2>{making.eras.title_of(tuning.index)}</h2>
        if not making.eras.is_full() { <NewEra/> }
        <Standing/>
        if making.eras.is_full() { <p class="muted">"A moon can't have more than six eras."</p> }
      </header>
      <ForceControls/>
      if tuning.index > 0 { <EraStart/> }
    </tabs.Panel>
    <div class="whole-moon" role="group" aria-label="Whole moon">
      <small class="muted">"Or replace all the eras:"</small>
      for life in Life.all {
        <button
          class="small"
          aria-pressed={making.eras == life.eras()}
          on.click={tuning.replace_eras(life)}
        >
          {life.label}
        </button>
      }
      <button on.click={making.reseed()}><Icon name={icons.dices}/>"Another moon"</button>
    </div>
  </section>
}

// There's always a line here, so that the sliders below don't jump as the age changes.
view Standing() {
  if playback.age < tuning.era.start {
    <p class="warning">"This era hasn't begun at age {playback.age}."</p>
  } else {
    <p class="muted">"Era {tuning.index + 1} of {making.eras.all.size}"</p>
  }
}

view NewEra() {
  <menus.Menu class="small" popup_label="Start a new era at age">
    view label() { <Icon name={icons.plus}/>"New era" }
    <p class="menu-title" aria-hidden="true">"Start a new era at age"</p>
    <div class="age-menu">
      for age in 1..=last_age {
        <menus.MenuItem
          disabled={not making.eras.can_split_at(age)}
          on.click={tuning.start_era_at(age)}
        >
          "{age}"
        </menus.MenuItem>
      }
    </div>
  </menus.Menu>
}

view EraStart() {
  (earliest, latest) = making.eras.start_limits(tuning.index)

  <Slider
    label="Era starts at"
    least={earliest}
    most={latest}
    amount={tuning.era.start}
    reading="age {tuning.era.start}"
    hint={
      if earliest == latest {
        "No room to move: every era keeps an age."
      } else {
        "Any age from {earliest} to {latest}."
      }
    }
    on.slide={tuning.move_start(value)}
  />
  <button class="small" on.click={tuning.remove_era()}>
    <Icon name={icons.trash}/>"Remove this era"
  </button>
}
