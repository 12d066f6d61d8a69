// Features that are simple enough to work out answers for by hand.
import ./course { Course }
import ./crack { Crack }
import ./crater { Crater }
import ./history { Event }
import ./sphere { Chart, Vector, point_at }

// A crack along the equator, which reaches half a radius to each side of longitude 0.
pub fn equator_crack(half_width: F64, slip: F64 = 0.0) -> Crack {
  course = Course { first_x: -0.5, ys: List.filled(161, 0.0) }
  Crack { chart: Chart.upright(point_at(0.0, 0.0)), course, half_width, slip }
}

// The point that's this many moon radii north of latitude 0, longitude 0.
pub fn north_by(y: F64) -> Vector { Chart.upright(point_at(0.0, 0.0)).lift(0.0, y) }

pub fn band() -> Event { Event { age: 1, feature: :crack(equator_crack(0.03)) } }

pub fn crater_at(center: Vector) -> Event {
  Event { age: 1, feature: :crater(Crater { center, radius: 0.1 }) }
}
