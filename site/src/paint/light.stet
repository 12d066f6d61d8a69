import vectors { vec3 }
import ../moon/sphere { Chart, Vector }
import ./color { Color, ramp, rgb }

// The planet's glow, which is all that lights the night side.
const planetshine = rgb(0.055, 0.07, 0.11)

// The sun's direction, as right, up and toward the viewer. An angle of 0 gives a full moon.
pub fn sun_at(degrees: Int) -> Vector {
  turn = F64(degrees).to_radians()
  vec3(turn.sin(), 0.25, turn.cos()).normalize_or_zero()
}

// Frost sends light back toward the sun, so it stays bright nearly to the edge of night. Slopes are
// shaded more than they really would be, or a high sun would flatten them.
pub fn sunlit(color: Color, up: Vector, slope: Vector, sun: Vector) -> Color {
  height = up.dot(sun)
  sunward = sun - up * height
  tilt = -slope.dot(sunward) / (sunward.length() + 0.12)
  facing = max(height + 0.55 * tilt, 0.0)
  brightness = 1.55 * facing / (facing + 0.55) * (1.0 + 0.38 * tilt) * ramp(-0.06, 0.1, height)
  color * brightness + planetshine * (color.green * max(1.0 - brightness, 0.0))
}

// Lights every place from its own northwest, as mapmakers do.
pub fn hillshaded(color: Color, up: Vector, slope: Vector) -> Color {
  chart = Chart.upright(up)
  color * (0.95 + 0.42 * (slope.dot(chart.x_axis) - slope.dot(chart.y_axis)))
}
