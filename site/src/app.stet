import site
import widgets/toasts
import ./state/choosing
import ./state/making
import ./ui/chronicle { Chronicle }
import ./ui/era_controls { EraControls }
import ./ui/keepsakes { Keepsakes }
import ./ui/lettering { CanvasLettering, Lettering }
import ./ui/looks { Looks }
import ./ui/stage { Inset, Stage }
import ./ui/time_bar { TimeBar }

const config = site.Config { wasm: ["site/src/moon/fate", "site/src/paint/render"] }

with Lettering = CanvasLettering {}

view Page() {
  <main class="observatory dark" on.keydown.escape={choosing.clear()}>
    <header class="masthead">
      <h1>"The Cracked Ice Moon"</h1>
      if making.is_link_sound {
        <p>"Set three forces, and grow a globe whose scars tell its history."</p>
      } else {
        <p class="alert warning" role="alert">"Part of this link couldn't be read."</p>
      }
    </header>
    <div class="controls"><EraControls/><Looks/><Keepsakes/></div>
    <Stage/>
    <TimeBar/>
    <aside id="notebook" class="notebook"><Inset/><Chronicle/></aside>
    <toasts.ToastList/>
  </main>
}
