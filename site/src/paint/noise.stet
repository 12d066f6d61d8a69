// Value noise. extra/perlin doesn't give a gradient, which the lighting needs at every pixel.
import vectors { vec3 }
import ../moon/sphere { Vector }
import ./color { ramp }

// A repeatable number from -1 to 1 for each key.
fn scramble(key: u32) -> F64 {
  mixed = (key ^ (key >> 15)) *% 0x2c1b_3c6d
  F64(((mixed ^ (mixed >> 13)) *% 0x297a_2d39) >> 8) * (2.0 / 16_777_216.0) - 1.0
}

const x_stride: u32 = 0x8da6_b343
const y_stride: u32 = 0xd816_3841
const z_stride: u32 = 0xcb1a_b31f

// Which cell a coordinate is in, how far it has eased across that, and how fast.
fn split(x: F64) -> (u32, F64, F64) {
  cell = x.floor()
  t = x - cell
  (u32.wrap(cell.to_int_clamped()), t * t * (3.0 - 2.0 * t), 6.0 * t * (1.0 - t))
}

// Smooth noise from -1 to 1 along a line, with its slope.
pub fn ripple(x: F64) -> (F64, F64) {
  (cell, eased, speed) = split(x)
  (value, rise) = along_edge(cell *% x_stride, eased)
  (value, rise * speed)
}

fn along_edge(key: u32, eased: F64) -> (F64, F64) {
  start = scramble(key)
  rise = scramble(key +% x_stride) - start
  (start + rise * eased, rise)
}

fn across_face(key: u32, x: F64, y: F64) -> (F64, F64, F64) {
  (near, near_rise) = along_edge(key, x)
  (far, far_rise) = along_edge(key +% y_stride, x)
  (near + (far - near) * y, near_rise + (far_rise - near_rise) * y, far - near)
}

// Smooth noise from -1 to 1 in space, with its gradient.
pub fn mottle(point: Vector) -> (F64, Vector) {
  (x_cell, x, x_speed) = split(point.x)
  (y_cell, y, y_speed) = split(point.y)
  (z_cell, z, z_speed) = split(point.z)
  key = key_of(x_cell, y_cell, z_cell)
  (low, low_x, low_y) = across_face(key, x, y)
  (high, high_x, high_y) = across_face(key +% z_stride, x, y)
  gradient = vec3(
    (low_x + (high_x - low_x) * z) * x_speed,
    (low_y + (high_y - low_y) * z) * y_speed,
    (high - low) * z_speed,
  )
  (low + (high - low) * z, gradient)
}

// A number from -1 to 1 for the cell that a point is in, unrelated to its neighbors'.
pub fn speckle(point: Vector) -> F64 {
  scramble(key_of(split(point.x).0, split(point.y).0, split(point.z).0))
}

fn key_of(x: u32, y: u32, z: u32) -> u32 { x *% x_stride +% y *% y_stride +% z *% z_stride }

// Adds up mottling from the `coarsest` frequency down to the size of a pixel, and gives a shade
// and a slope.
pub fn roughness(point: Vector, coarsest: F64, blur: F64) -> (F64, Vector) {
  var shade = 0.0, slope = vec3(0.0, 0.0, 0.0)
  var frequency = coarsest, weight = 0.55
  while frequency * blur < 0.6 {
    (value, gradient) = mottle((point + 1.37) * frequency)
    sharpness = ramp(0.6, 0.3, frequency * blur)
    shade += value * weight * sharpness
    slope += gradient * (sharpness * min(frequency / 60.0, 1.0))
    frequency *= 2.6
    weight *= 0.7
  }

  (shade, slope)
}
