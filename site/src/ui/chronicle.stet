// The events of the age that's shown, or the story of the one that's chosen.
import icons { Icon }
import ../moon/fate { outcome_of }
import ../moon/names { event_name }
import ../moon/spots { origin_now }
import ../moon/story
import ../state/choosing
import ../state/making
import ../state/playback
import ../state/viewing

pub view Chronicle() {
  task start_at_top {
    restart on choosing.chosen

    Window.scroll("notebook", 0, 0)
  }

  <section class="chronicle stack" tabindex="-1">
    if choosing.chosen is some(index) { <Story index={index}/> } else { <AgeEvents/> }
  </section>
}

view AgeEvents() {
  first = making.history.count_through(playback.age - 1)

  <h2>
    if playback.age == 0 {
      "The unmarked shell"
    } else if playback.is_partway {
      "So far in age {playback.age}"
    } else {
      "What happened in age {playback.age}"
    }
  </h2>
  if playback.age == 0 {
    <p class="muted">"Nothing has touched this ice yet. Press Play, or slide through the ages."</p>
  } else if first == playback.events.size {
    <p class="muted">"A quiet age. No crack opened, and nothing fell from the sky."</p>
  } else {
    <p class="muted">"Pick an event, or click any scar on the moon, to read its story."</p>
    <ol>
      for index in first..playback.events.size {
        <Entry index={index} detail={story.size_in_words(playback.events[index])}/>
      }
    </ol>
  }
}

view Story(index: Size) {
  subject = playback.events.get(index) else return
  fate = choosing.chosen_fate else return
  crossers = fate.crossers_among(playback.events)
  outcome = outcome_of(playback.events, index, fate.wiper_among(playback.events))

  <header>
    <hgroup>
      <h2>{event_name(making.recipe.seed, index, subject)}</h2>
      <p>"Event {index + 1} of {making.history.events.size}, in age {subject.age}"</p>
    </hgroup>
    <button class="ghost icon" aria-label="Close the story" on.click={choosing.clear()}>
      <Icon name={icons.x}/>
    </button>
  </header>
  <p>{story.birth_in_words(subject, making.recipe)}</p>
  if story.outcome_in_words(outcome) is some(words) { <p>{words}</p> }
  <button on.click={watch(index)}><Icon name={icons.history}/>"Watch it happen"</button>
  match outcome {
    :wiped_out(crater) => <LaterEvents heading="Wiped out by" indexes={[crater]}/>
    :buried(crater) => <LaterEvents heading="Spot buried by" indexes={[crater]}/>
    :moved(_) | :unmoved => {}
  }
  if not crossers.is_empty() {
    <LaterEvents heading="Crossed since by" indexes={crossers}/>
  }
}

view LaterEvents(heading: Str, indexes: [Size]) {
  <h3>{heading}</h3>
  <ol>
    for later in indexes {
      <Entry index={later} detail="age {making.history.events[later].age}"/>
    }
  </ol>
}

view Entry(index: Size, detail: Str) {
  subject = playback.events.get(index) else return

  <li>
    <button class="plain" class.crater={subject.feature is :crater(_)} on.click={visit(index)}>
      <span class="turn">"{index + 1} "</span>
      <span>{event_name(making.recipe.seed, index, subject)}</span>
      <small class="muted">" {detail}"</small>
    </button>
  </li>
}

fn visit(index: Size) {
  choosing.choose(index)
  viewing.turn_to(origin_now(playback.events, index))
  Window.scroll_into_view("stage")
}

fn watch(index: Size) {
  playback.replay(index)
  viewing.turn_to(making.history.events[index].origin())
  Window.scroll_into_view("stage")
}
