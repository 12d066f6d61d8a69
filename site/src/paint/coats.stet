// What each kind of ground looks like. In all of these, `blur` is a pixel's width in moon radii,
// and detail that's finer than that is faded out, so that it doesn't sparkle.
import vectors { vec3 }
import ../moon/crack { Bank, Crack }
import ../moon/crater { Crater }
import ../moon/sphere { Vector }
import ./color { Color, ramp, rgb }
import ./noise { mottle, ripple, roughness }

const clean_ice = rgb(0.93, 0.91, 0.86)
const polar_ice = rgb(0.76, 0.86, 0.95)
const salty_ice = rgb(0.76, 0.61, 0.45)
const frost = rgb(0.98, 0.99, 1.0)
const rust = rgb(0.56, 0.27, 0.14)
const umber = rgb(0.33, 0.2, 0.15)
const melt = rgb(0.36, 0.5, 0.62)

// A crater throws debris this many of its radii.
pub const ejecta_reach = 4.5

// `slope` points uphill.
pub data Coat { color: Color, slope: Vector, opacity: F64 }

// The original shell.
pub fn shell_coat(point: Vector, seed: Int, blur: F64) -> Coat {
  (shade, slope) = roughness(point + F64(seed % 997), 1.7, blur)
  chill = ramp(0.3, 1.0, point.z.abs() - 0.35 * shade)
  salt = ramp(-0.25, 0.65, shade) * (1.0 - 0.8 * chill)
  color = clean_ice.mix(polar_ice, chill).mix(salty_ice, 0.68 * salt)
  Coat { color, slope: slope * (0.022 + 0.06 * salt), opacity: 1.0 }
}

// Gives a feature the grain that real ice has when it's seen from close by.
pub fn Coat.roughened(self, point: Vector, blur: F64) -> Coat {
  (shade, bumps) = roughness(point, 55.0, blur)
  Coat { ..self, color: @color * (1.0 + 0.1 * shade), slope: @slope + bumps * 0.045 }
}

// The fresh ice between a crack's banks. `weathering` runs from 0 for new ice toward 1.
pub fn crack_coat(crack: Crack, bank: Bank, weathering: F64, blur: F64) -> Coat {
  from_middle = bank.offset.abs()
  filled = min(from_middle + blur / 2.0, bank.gap) - max(from_middle - blur / 2.0, -bank.gap)
  outward = min(from_middle / bank.gap, 1.0)
  (color, rise) = if crack.is_band() {
    band_profile(crack, bank, outward, blur)
  } else {
    ridge_profile(outward, sharpness: ramp(0.6, 2.5, bank.gap / blur))
  }

  Coat {
    color: color.mix(salty_ice.mix(clean_ice, 0.55), weathering),
    slope: crack.chart.y_axis * (rise * (1.0).copysign(bank.offset)),
    opacity: (filled / blur).clamp(0.0, 1.0),
  }
}

// Two ridges, with a dark trough between them.
fn ridge_profile(outward: F64, sharpness: F64) -> (Color, F64) {
  height = 4.0 * outward * (1.0 - outward)
  detailed = rust.mix(salty_ice, 0.6 * height).mix(umber, ramp(0.3, 0.0, outward))
  (rust.mix(detailed, sharpness), 1.5 * height.sqrt() * (1.0 - 2.0 * outward) * sharpness)
}

// A band spreads from its middle, so its stripes are mirrored, as on a sea floor.
fn band_profile(crack: Crack, bank: Bank, outward: F64, blur: F64) -> (Color, F64) {
  pattern = 500.0 * crack.chart.center.x
  stripes = 520.0 * crack.half_width
  (waver, _) = ripple(bank.x * 45.0 + pattern)
  (broad, _) = ripple(outward * 4.0 + pattern)
  (fine, rise) = ripple(outward * stripes + 0.4 * waver + pattern)
  sharpness = ramp(0.4, 1.5, bank.gap / (stripes * blur))
  base = umber.mix(rust, 0.5 + 0.5 * crack.chart.center.y)
  color = base.mix(salty_ice, 0.3 + 0.24 * broad + 0.16 * fine * sharpness)
  spine = ramp(0.16, 0.04, outward) * ramp(1.5, 4.0, bank.gap / blur)
  (color.mix(clean_ice, 0.55 * spine), 0.2 * rise * sharpness + 0.3 * ramp(0.8, 1.0, outward))
}

// How far from a crack's middle its brine has stained the older ice.
pub fn stain_reach(bank: Bank) -> F64 { bank.gap + min(4.0 * bank.gap, 0.022) }

pub fn stain_coat(bank: Bank, weathering: F64) -> Coat {
  (patchiness, _) = mottle(bank.before * 38.0)
  nearness = ramp(stain_reach(bank), 0.0, bank.offset.abs())
  opacity = nearness * (0.42 + 0.22 * patchiness) * (1.0 - weathering)
  Coat { color: rust.mix(salty_ice, 0.25), slope: vec3(0.0, 0.0, 0.0), opacity }
}

// A bowl. A large one has a flat floor of frozen melt, and a peak in the middle.
pub fn crater_coat(crater: Crater, point: Vector, weathering: F64, blur: F64) -> Coat {
  away = point - crater.center
  outward = away.length() / crater.radius
  size = ramp(0.03, 0.08, crater.radius)
  sharpness = ramp(6.0, 20.0, crater.radius / blur)
  (grain, bumps) = mottle(point * (9.0 / crater.radius))
  ragged = outward + 0.05 * grain * sharpness
  wall = ramp(0.62 * size, 0.92, ragged)
  peak = size * ramp(0.26, 0.0, ragged)
  terraces = 1.0 + 0.45 * size * sharpness * ripple(ragged * 26.0).0
  rise = 0.8 * wall * terraces * ramp(1.04, 0.9, outward) - 2.4 * peak * (1.0 - peak)
  color = melt.mix(frost, 0.2 + 0.45 * wall * wall + 0.6 * peak)
  Coat {
    color: color.mix(clean_ice, 0.55 * weathering),
    slope: away.normalize_or_zero() * rise + bumps * (0.08 * sharpness * (wall + peak)),
    opacity: ((1.0 - outward) * crater.radius / blur + 0.5).clamp(0.0, 1.0),
  }
}

// The outside of the rim, and the rays of frost beyond it, which fade with age.
pub fn ejecta_coat(crater: Crater, point: Vector, weathering: F64) -> Coat {
  away = point - crater.center
  outward = away.length() / crater.radius
  heading = away.normalize_or_zero()
  (streak, _) = mottle(heading * 6.0 + crater.center * 90.0 + away * (0.5 / crater.radius))
  rays = ramp(-0.3, 0.8, streak) * ramp(ejecta_reach, 0.5, outward)
  blanket = ramp(2.0 + 0.4 * streak, 0.8, outward)
  rim = ramp(1.4, 0.9, outward)
  Coat {
    color: frost.mix(clean_ice, weathering),
    slope: heading * (-0.75 * rim),
    opacity: min(0.6 * rim + (0.85 * rays + 0.6 * blanket) * (1.0 - weathering).powi(2), 0.9),
  }
}
