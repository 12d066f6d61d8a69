import math { tau }
import random { Rng }
import ./sphere { Chart, Vector, radius_km, random_point }

const smallest_radius = 0.02
const largest_radius = 0.17

pub data Crater { center: Vector, radius: F64 }

// Small craters are far commoner than large ones.
pub fn Crater.strike(edit rng: Rng) -> Crater {
  center = random_point(edit rng)
  rarity = rng.float().powi(2)
  Crater { center, radius: smallest_radius * (largest_radius / smallest_radius).pow(rarity) }
}

pub fn Crater.width_km(self) -> F64 { 2.0 * @radius * radius_km }

// Whether the point is inside the rim, when the crater has grown to that part of its full size.
pub fn Crater.covers(self, point: Vector, growth: F64) -> Bool {
  sphere.distance(point, @center) < @radius * growth
}

// Points round the finished crater, about `spacing` apart and `margin` outside its rim.
pub fn Crater.rim_by(self, spacing: F64, margin: F64) -> List<Vector> {
  // A crater's radius is a straight distance, which is a little longer on a chart.
  reach = @radius + margin
  Chart.upright(@center).circle(
    reach / (1.0 - reach * reach / 4.0).sqrt(),
    (tau * reach / spacing).ceil().to_int_clamped(1),
  )
}
