import random { Rng }
import ./sphere { Vector, radius_km, random_point }

const smallest_radius = 0.02
const largest_radius = 0.17

pub data Crater { center: Vector, radius: F64 }

// Small craters are far commoner than large ones.
pub fn Crater.strike(edit rng: Rng) -> Crater {
  center = random_point(edit rng)
  rarity = rng.float().powi(2)
  Crater { center, radius: smallest_radius * (largest_radius / smallest_radius).pow(rarity) }
}

pub fn Crater.width_km(self) -> F64 { 2.0 * @radius * radius_km }

// Whether the point is inside the rim, when the crater has grown to that part of its full size.
pub fn Crater.covers(self, point: Vector, growth: F64) -> Bool {
  sphere.distance(point, @center) < @radius * growth
}
