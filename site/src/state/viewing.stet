// How the moon is being looked at.
import ../moon/landmarks { Landmark, landmarks_among }
import ../moon/sphere { Vector, wrap_longitude }
import ../paint/color { ramp }
import ../paint/lens { Lens }
import ../paint/projection { Camera }
import ../paint/shot { Shot, usual_sun }
import ./choosing
import ./making
import ./playback

const ms_per_turn = 500.0

pub table Plate | label: Str {
  globe         | "Portrait"
  map           | "Flat map"
}

// The plate that's on the stage. The other is shown small beside it.
pub var plate = Plate.globe
pub var camera = Camera {}
pub var map_center = 0.0
pub var sun = usual_sun
pub var lens = Lens.natural
pub var has_names = false

// The craters that a large flat map names.
pub live landmarks: List<Landmark> = if @has_names {
  landmarks_among(playback.events, making.recipe.seed)
} else {
  []
}

pub fn shot_of(wanted: Plate) -> Shot {
  Shot {
    recipe: making.recipe,
    tick: playback.tick,
    lens: @lens,
    chosen: choosing.chosen,
    framing: if wanted is :globe { :globe(@camera, @sun) } else { :map(@map_center) },
  }
}

pub fn show_plate(wanted: Plate) { @plate = wanted }

pub fn set_lens(wanted: Lens) { @lens = wanted }

pub fn show_names(is_wanted: Bool) { @has_names = is_wanted }

pub fn set_sun(degrees: Int) { @sun = degrees }

pub fn move_globe(right: F64, down: F64, scale: F64) {
  turn_to.stop()
  @camera = @camera.moved(right, down, scale)
}

// Swings the globe round until `place` is in the middle.
pub action turn_to(place: Vector) {
  restart if running

  from = @camera
  began = await Window.next_frame()
  var part = if Window.matches_media("(prefers-reduced-motion: reduce)") { 1.0 } else { 0.0 }
  while part < 1.0 {
    @camera = from.toward(place, part)
    part = ramp(0.0, ms_per_turn, await Window.next_frame() - began)
  }

  @camera = from.toward(place, 1.0)
}

pub fn roll_map(degrees: F64) { @map_center = wrap_longitude(@map_center - degrees) }
