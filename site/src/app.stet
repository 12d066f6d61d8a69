import site
import ./paint/projection { Camera }
import ./paint/shot { Shot }
import ./state/making
import ./state/playback
import ./moon/tally { Tally }
import ./ui/time_bar { TimeBar }
import ./ui/forces { Forces }
import ./ui/picture { Picture }

const config = site.Config { wasm: ["site/src/paint/render"] }

view Page() {
  <main class="observatory dark">
    <header class="masthead">
      <h1>"The Cracked Ice Moon"</h1>
      <p>"Set three forces, and grow a globe whose scars tell its history."</p>
    </header>
    <section class="stage">
      <hgroup><h2>{making.name}</h2><p>{Tally.of(playback.events).in_words()}</p></hgroup>
      <div class="frame">
        <Picture
          class="globe"
          aria-label="Portrait"
          shot={Shot { recipe: making.recipe, tick: playback.tick, framing: :globe(Camera {}) }}
        />
      </div>
    </section>
    <TimeBar/>
    <div class="controls"><Forces/></div>
    <aside class="notebook">
      <Picture
        class="map"
        aria-label="Flat map"
        shot={Shot { recipe: making.recipe, tick: playback.tick, framing: :map(0.0) }}
      />
    </aside>
  </main>
}
