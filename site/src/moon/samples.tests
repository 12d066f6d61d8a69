// Features that are simple enough to work out answers for, by hand or by a slow model.
import random
import ./course { Course }
import ./crack { Crack }
import ./crater { Crater }
import ./history { Event, History }
import ./recipe { Drift, Forces, Impacts, Recipe, Seed, Strain, last_age }
import ./sphere { Chart, Vector, distance, point_at }

// A moon with the same forces in every age.
pub fn steady(
  seed: Seed = 6,
  strain: Strain = 75,
  impacts: Impacts = 4,
  drift: Drift = 16,
) -> Recipe {
  Recipe { seed, ages: [Forces { strain, impacts, drift }; last_age] }
}

// The opening moon's widest craters, with their degrees north and east to within one.
pub const opening_craters: List<(Text, F64, F64)> = [
  ("Sarael", 44.0, -108.0),
  ("Agys", 4.0, -72.0),
  ("Cadeda", 39.0, 25.0),
  ("Aran", 71.0, 136.0),
  ("Beleth", 22.0, 104.0),
  ("Ulis", -31.0, 118.0),
  ("Isaine", 39.0, -70.0),
  ("Saruna", 22.0, 43.0),
]

// A crack along the equator, which reaches half a radius to each side of longitude 0.
pub fn equator_crack(half_width: F64, slip: F64 = 0.0) -> Crack {
  course = Course(-0.5, List.filled(161, 0.0))
  Crack { chart: Chart.upright(point_at(0.0, 0.0)), course, half_width, slip }
}

// The point that's this many moon radii north of latitude 0, longitude 0.
pub fn north_by(y: F64) -> Vector { Chart.upright(point_at(0.0, 0.0)).lift(0.0, y) }

pub fn band() -> Event { Event { age: 1, feature: :crack(equator_crack(0.03)) } }

pub fn crater_at(center: Vector, radius: F64 = 0.1) -> Event {
  Event { age: 1, feature: :crater(Crater { center, radius }) }
}

// The events that began nearest to one of a moon's own, in their order. They're few, but they often
// cut and bury each other.
pub fn crowded_patch(recipe: Recipe) -> List<Event> {
  events = History.grow(recipe).events
  if events.size <= 16 { return events }
  var rng = random.new(recipe.seed)
  center = events[rng.below(events.size)].origin()
  radius = events.map(event => distance(event.origin(), center)).sorted()[16]
  events.filter(event => distance(event.origin(), center) < radius)
}

// The same moon, with other forces from an age on.
pub fn changed_from(recipe: Recipe, age: Int, forces: Forces) -> Recipe {
  var changed = recipe
  changed.ages[age - 1..].fill(forces)
  changed
}
