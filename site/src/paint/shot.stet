import ../moon/recipe { Recipe }
import ../moon/timeline { Tick, last_tick }
import ./projection { Camera }

// A map has the longitude that's in its middle.
pub type Framing = globe(Camera) | map(F64)

// Everything that decides what a picture shows, apart from its size.
pub data Shot { recipe: Recipe, framing: Framing, tick: Tick = last_tick, sun: F64 = -40.0 }
