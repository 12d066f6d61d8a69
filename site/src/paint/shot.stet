import ../moon/recipe { Recipe }
import ../moon/timeline { Tick, last_tick }
import ./lens { Lens }
import ./projection { Camera }

pub const usual_sun = -32

// The sun's angle is to the right of the viewer, and `center` is a longitude.
pub type Framing = globe(Camera, sun: Int) | map(center: F64)

// Everything that decides what a picture shows, apart from its size. The `chosen` event is marked.
pub data Shot {
  recipe: Recipe,
  framing: Framing,
  tick: Tick = last_tick,
  lens: Lens = :natural,
  chosen: Size? = none,
}
