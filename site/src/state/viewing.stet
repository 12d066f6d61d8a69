// How the moon is being looked at.
import ../moon/sphere { wrap_longitude }
import ../paint/lens { Lens }
import ../paint/projection { Camera }
import ../paint/shot { Shot, usual_sun }
import ./making
import ./playback

pub table Plate | label: Str {
  globe         | "Portrait"
  map           | "Flat map"
}

// The plate that's on the stage. The other is shown small beside it.
pub var plate = Plate.globe
pub var camera = Camera {}
pub var map_center = 0.0
pub var sun = usual_sun
pub var lens = Lens.natural

pub fn shot_of(wanted: Plate) -> Shot {
  Shot {
    recipe: making.recipe,
    tick: playback.tick,
    lens: @lens,
    framing: if wanted is :globe { :globe(@camera, @sun) } else { :map(@map_center) },
  }
}

pub fn show_plate(wanted: Plate) { @plate = wanted }

pub fn set_lens(wanted: Lens) { @lens = wanted }

pub fn set_sun(degrees: Int) { @sun = degrees }

pub fn move_globe(right: F64, down: F64, scale: F64) { @camera = @camera.moved(right, down, scale) }

pub fn roll_map(degrees: F64) { @map_center = wrap_longitude(@map_center - degrees) }
