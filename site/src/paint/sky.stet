// What's behind the moon in its portrait: stars, and the planet that raises its tides.
import vectors { vec3 }
import ../moon/sphere { Vector }
import ./color { Color, ramp, rgb }
import ./noise { ripple, speckle }

const space = rgb(0.016, 0.024, 0.043)
const pale_cloud = rgb(0.82, 0.72, 0.58)
const dark_cloud = rgb(0.55, 0.33, 0.22)
const stars_across = 26.0
const planet_center = (0.385, 0.395)
const planet_radius = 0.062

// `x` goes right and `y` up from the middle of the picture, whose shorter side is 1 long. The sun's
// direction has those axes too, with z toward the viewer.
pub fn sky_at(x: F64, y: F64, pixel_size: F64, sun: Vector) -> Color {
  stars = space + rgb(0.85, 0.9, 1.0) * starlight(x, y, pixel_size)
  (right, up) = ((x - planet_center.0) / planet_radius, (y - planet_center.1) / planet_radius)
  outward = (right * right + up * up).sqrt()
  if outward >= 1.0 { return stars }
  clouds = planet_color(vec3(right, up, (1.0 - outward * outward).sqrt()), sun)
  stars.mix(clouds, min((1.0 - outward) * planet_radius / pixel_size, 1.0))
}

// Each square of a grid has one star, and most are very faint.
fn starlight(x: F64, y: F64, pixel_size: F64) -> F64 {
  (column, row) = ((x * stars_across).floor(), (y * stars_across).floor())
  right = x - (column + 0.5 + 0.4 * speckle(vec3(column, row, 1.0))) / stars_across
  up = y - (row + 0.5 + 0.4 * speckle(vec3(column, row, 2.0))) / stars_across
  size = max(0.0012, 1.2 * pixel_size)
  brightness = speckle(vec3(column, row, 3.0)).powi(6)
  brightness * ramp(size, 0.0, (right * right + up * up).sqrt()) * 0.0014 / size
}

fn planet_color(normal: Vector, sun: Vector) -> Color {
  latitude = normal.dot(vec3(-0.28, 0.95, 0.14))
  belts = ripple(latitude * 8.0).0 + 0.4 * ripple(latitude * 27.0).0
  pale_cloud.mix(dark_cloud, ramp(-0.8, 0.9, belts)) * (0.8 * ramp(-0.15, 0.95, normal.dot(sun)))
    + space
}
