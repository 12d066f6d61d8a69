// The planet pulls the moon into a slight egg, and the shell stretches as that bulge swells, rocks
// and moves. Everything is measured from the shell, so when that drifts east, the bulge goes west.
import math { tau }
import random
import ./recipe { Age, Drift, Forces, Recipe, same_past_same_turn }
import ./sphere { Chart, Vector, point_at }

// Ice breaks if it's stretched by more than this many parts per million.
pub const ice_strength = 40.0

// The shell tips as it turns, so the bulge strays this many degrees from the equator.
const polar_wander = 24.0

// `height` is the stretch at the two ends of the axis. It's negative for a bulge that's sinking.
pub data Bulge { axis: Vector, height: F64 }

// No ice is stretched by more than `peak`.
pub data Tide { bulges: List<Bulge>, peak: F64 = F64.max_value() }

// The greatest stretch at a place, in parts per million, and its direction along the ground.
pub data Stretch { amount: F64, direction: Vector }

// Where on the shell the planet is overhead, once the shell has turned this many degrees.
pub fn under_planet(turn: Int) -> Vector {
  turned = F64(turn)
  point_at(polar_wander * (turned * 0.7).to_radians().sin(), -turned)
}

// The orbit grows more and less oval, so some ages have the whole of their strain, and others less.
pub fn Tide.during(recipe: Recipe, age: Age) -> Tide {
  Forces { strain, drift, .. } = recipe.forces_in(age)
  var rng = random.stream(recipe.seed, age)
  pattern = Tide { bulges: bulges_at(recipe.turn_in(age), drift, orbit: tau * rng.float()) }
  peak = min(F64(strain) * (0.78 + 0.3 * rng.float()), F64(strain))
  scale = peak / pattern.find_peak()
  Tide {
    bulges: pattern.bulges.map(bulge => Bulge { ..bulge, height: bulge.height * scale }),
    peak,
  }
}

// Each age catches the moon at one point of its orbit, which sets how much of the tide is swelling
// and how much is rocking. To that is added the strain of moving the bulge since the age before.
fn bulges_at(turn: Int, drift: Drift, orbit: F64) -> List<Bulge> {
  (swelling, rocking) = (0.45 + orbit.cos(), 0.75 * orbit.sin())
  axis = under_planet(turn)
  east = Chart.upright(axis).x_axis
  [
    Bulge { axis, height: swelling + 1.0 },
    Bulge { axis: under_planet(turn - drift), height: -1.0 },
    Bulge { axis: (axis + east).normalize_or_zero(), height: rocking },
    Bulge { axis: (axis - east).normalize_or_zero(), height: -rocking },
  ]
}

// Opposite points are strained alike, so a spiral over the northern half is enough to search.
const survey_points: List<Vector> = List.filled_by(100, i => {
  point_at(((F64(i) + 0.5) / 100.0).asin().to_degrees(), 137.5 * F64(i))
})

fn Tide.find_peak(self) -> F64 {
  var peak = 0.0
  for point in survey_points { peak = max(peak, @stretch_at(point).amount) }
  peak
}

// Adds up each bulge's strain by Vening Meinesz's formulas for a thin shell, and takes the larger
// of the sum's two principal strains.
pub fn Tide.stretch_at(self, point: Vector) -> Stretch {
  chart = Chart.upright(point)
  var eastward = 0.0, northward = 0.0, shear = 0.0
  for bulge in @bulges {
    (x, y, up) = (bulge.axis.dot(chart.x_axis), bulge.axis.dot(chart.y_axis), bulge.axis.dot(point))
    all_round = 2.25 * up * up - 1.25
    eastward += bulge.height * (all_round + 1.5 * x * x)
    northward += bulge.height * (all_round + 1.5 * y * y)
    shear += bulge.height * 1.5 * x * y
  }

  lean = (eastward - northward) / 2.0
  angle = shear.atan2(lean) / 2.0
  Stretch {
    amount: min((eastward + northward) / 2.0 + (lean * lean + shear * shear).sqrt(), @peak),
    direction: chart.x_axis * angle.cos() + chart.y_axis * angle.sin(),
  }
}

pub proof fn strain_stays_within_recipe(recipe: Recipe, age: Age, point: Vector) {
  claim not (Tide.during(recipe, age).stretch_at(point).amount > F64(recipe.forces_in(age).strain))
}

pub proof fn same_past_same_tide(one: Recipe, other: Recipe, age: Age) {
  require age >= 1, one.agrees_through(other, age)

  claim identical(Tide.during(one, age), Tide.during(other, age))

  same_past_same_turn(one, other, age)
}
