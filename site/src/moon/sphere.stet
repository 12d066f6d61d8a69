// Places on the moon are unit vectors, so the ground itself has no edge and no seam.
import math { tau }
import random { Rng }
import vectors { Vec3, vec3 }

pub const radius_km = 1500.0

// The z axis points north, and the x axis at longitude 0.
pub type Vector = Vec3<F64>

// Both angles are in degrees.
pub fn point_at(latitude: F64, longitude: F64) -> Vector {
  (up, around) = (latitude.to_radians(), longitude.to_radians())
  vec3(up.cos() * around.cos(), up.cos() * around.sin(), up.sin())
}

pub fn latitude_of(point: Vector) -> F64 { point.z.clamp(-1.0, 1.0).asin().to_degrees() }

pub fn longitude_of(point: Vector) -> F64 { point.y.atan2(point.x).to_degrees() }

// The same meridian, written from -180 up to 180.
pub fn wrap_longitude(longitude: F64) -> F64 { (longitude + 180.0).floor_mod(360.0) - 180.0 }

// The straight distance between two points, in moon radii.
pub fn distance(a: Vector, b: Vector) -> F64 { (a - b).length() }

// Every part of the surface is equally likely.
pub fn random_point(edit rng: Rng) -> Vector {
  z = 2.0 * rng.float() - 1.0
  around = tau * rng.float()
  ring = (1.0 - z * z).sqrt()
  vec3(ring * around.cos(), ring * around.sin(), z)
}

// A flat chart of the ground round `center`. It's stereographic, so it keeps angles true, and
// needs no trigonometry in either direction.
pub data Chart { center: Vector, x_axis: Vector, y_axis: Vector }

// The chart whose x axis points east, and whose y axis points north.
pub fn Chart.upright(center: Vector) -> Chart {
  east = vec3(-center.y, center.x, 0.0).normalize() else vec3(0.0, 1.0, 0.0)
  Chart { center, x_axis: east, y_axis: center.cross(east) }
}

// The point opposite the center has no place on the chart.
pub fn Chart.flatten(self, point: Vector) -> (F64, F64) {
  scale = 2.0 / (1.0 + point.dot(@center))
  (point.dot(@x_axis) * scale, point.dot(@y_axis) * scale)
}

pub fn Chart.lift(self, x: F64, y: F64) -> Vector {
  spread = (x * x + y * y) * 0.25
  (@center * (1.0 - spread) + @x_axis * x + @y_axis * y) * (1.0 / (1.0 + spread))
}

// Evenly spaced points round the center.
pub fn Chart.circle(self, radius: F64, count: Size) -> List<Vector> {
  List.filled_by(count, i => {
    angle = tau * F64(i) / F64(count)
    @lift(radius * angle.cos(), radius * angle.sin())
  })
}
