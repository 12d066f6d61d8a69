import ../moon/sphere { Chart, Vector }
import ./color { Color, ramp, rgb }

// The planet's glow, which is all that lights the night side.
const planetshine = rgb(0.035, 0.045, 0.075)

// `angle` is in degrees to the right of the viewer, so 0 gives a full moon.
pub fn sun_toward(view: Chart, angle: F64) -> Vector {
  turn = angle.to_radians()
  (view.center * turn.cos() + view.x_axis * turn.sin() + view.y_axis * 0.25).normalize_or_zero()
}

// Frost sends light back toward the sun, so it stays bright nearly to the edge of night.
pub fn sunlit(color: Color, up: Vector, slope: Vector, sun: Vector) -> Color {
  height = up.dot(sun)
  facing = max(height - along_ground(slope, up).dot(sun), 0.0)
  brightness = 1.55 * facing / (facing + 0.55) * ramp(-0.06, 0.1, height)
  shade =
    rgb(color.red * planetshine.red, color.green * planetshine.green, color.blue * planetshine.blue)
  color * brightness + shade * max(1.0 - brightness, 0.0)
}

// Lights every place from its own northwest, as mapmakers do.
pub fn hillshaded(color: Color, up: Vector, slope: Vector) -> Color {
  chart = Chart.upright(up)
  color * (0.95 + 0.42 * (slope.dot(chart.x_axis) - slope.dot(chart.y_axis)))
}

fn along_ground(slope: Vector, up: Vector) -> Vector { slope - up * slope.dot(up) }
