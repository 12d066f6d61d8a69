// False colors, which show how old the ground is, or how the tide is straining it.
import ../moon/recipe { Age, last_age, most_strain }
import ../moon/sphere { Vector, latitude_of, longitude_of, point_at }
import ../moon/tide { Tide, ice_strength }
import ./color { Color, ramp, rgb }

pub table Lens | label: Str {
  natural      | "Natural"
  ages         | "Ages"
  strain       | "Strain"
}

// The keys in style.css have these colors too.
pub const undated = rgb(0.13, 0.15, 0.21)
const oldest = rgb(0.33, 0.27, 0.75)
const middle_aged = rgb(0.9, 0.35, 0.45)
const youngest = rgb(1.0, 0.92, 0.4)
const holding = rgb(0.3, 0.48, 0.72)
const breaking = rgb(1.0, 0.76, 0.38)
const far_past_breaking = rgb(0.95, 0.33, 0.2)

// No lens uses this color for anything else.
pub const highlight = rgb(0.0, 0.85, 0.68)

const degrees_between_marks = 10.0

pub fn age_color(age: Age) -> Color {
  halves = 2.0 * F64(age - 1) / F64(last_age - 1)
  if halves < 1.0 {
    oldest.mix(middle_aged, halves)
  } else {
    middle_aged.mix(youngest, halves - 1.0)
  }
}

// Washes the ground blue where it holds and orange where it can break, and marks the direction of
// greatest stretch in white.
pub fn strain_color(ground: Color, tide: Tide, place: Vector, blur: F64) -> Color {
  amount = tide.stretch_at(place).amount
  wash = if amount > ice_strength {
    breaking.mix(far_past_breaking, ramp(ice_strength, F64(most_strain), amount))
  } else {
    holding * (0.6 + 0.4 * ramp(0.0, ice_strength, amount))
  }

  (wash * (0.3 + 0.75 * ground.green)).mix(rgb(1.0, 1.0, 1.0), mark_at(tide, place, blur))
}

// How much of a pixel the nearest mark covers. A greater stretch has a longer mark.
fn mark_at(tide: Tide, place: Vector, blur: F64) -> F64 {
  middle = nearest_mark(place)
  stretch = tide.stretch_at(middle)
  if stretch.amount <= 0.0 { return 0.0 }
  half_length = 0.0006 * stretch.amount
  along = (place - middle).dot(stretch.direction).clamp(-half_length, half_length)
  away = place.cross(middle + stretch.direction * along).length()
  ((0.003 - away) / blur + 0.5).clamp(0.0, 1.0)
}

// The marks are in rings of latitude, with fewer in each ring toward the poles.
fn nearest_mark(place: Vector) -> Vector {
  latitude = (latitude_of(place) / degrees_between_marks).round() * degrees_between_marks
  count = max((360.0 / degrees_between_marks * latitude.to_radians().cos()).round(), 1.0)

  // 180°E and 180°W have to give the very same point. Where the stretch is equal all round, the
  // least difference would turn the mark's two halves different ways.
  number = (longitude_of(place) / 360.0 * count).round().floor_mod(count)
  point_at(latitude, 360.0 * number / count)
}
