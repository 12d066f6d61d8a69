import site
import ./moon/recipe { Recipe }
import ./paint/projection { Camera }
import ./paint/shot { Shot }
import ./ui/picture { Picture }

const config = site.Config { wasm: ["site/src/paint/render"] }

view Page() {
  <main>
    <Picture aria-label="Portrait" shot={Shot { recipe: Recipe {}, framing: :globe(Camera {}) }}/>
    <Picture aria-label="Flat map" shot={Shot { recipe: Recipe {}, framing: :map(0.0) }}/>
  </main>
}
