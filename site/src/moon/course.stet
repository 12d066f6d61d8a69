// The line that a crack takes across its chart.
import math { pi }
import random { Rng }
import ./sphere { Chart }
import ./tide { Tide, ice_strength }

const step = 0.025
const most_steps = 64

// A crack's tip concentrates the strain, so it runs on through ice that it couldn't have begun in.
const running_strain = 0.3 * ice_strength

// A crack ends once it has turned this far from the way that it set out.
const steepest_slope = 1.2
const arc_swing = 0.55
const jitter = 0.22

pub const most_length_per_x = (1.0).hypot(steepest_slope + max(arc_swing, jitter))

// `ys` has the line's y at `first_x`, and at each step after that.
pub data Course { first_x: F64, ys: List<F64> } where ys.size >= 2

// Runs both ways from the chart's center, keeping across the direction of greatest stretch.
pub fn Course.trace(tide: Tide, chart: Chart, edit rng: Rng) -> Course {
  arc_steps = if rng.chance(0.3) { some(rng.between(6, 11)) } else { none }
  behind = run(tide, chart, -step, arc_steps, edit rng)
  ahead = run(tide, chart, step, arc_steps, edit rng)
  Course { first_x: -step * F64(behind.size), ys: behind.reversed() + [0.0] + ahead }
}

// The first step is straight. After that the tip is nudged by flaws in the ice, or if the crack is
// slow, by the daily swing of the tide, which leaves a chain of arcs.
fn run(tide: Tide, chart: Chart, stride: F64, arc_steps: Int?, edit rng: Rng) -> List<F64> {
  var ys: List<F64> = [0.0]
  var y = 0.0
  for taken in 1..most_steps {
    slope = slope_across_stretch(tide, chart, stride * F64(taken), y) else break
    nudge = match arc_steps {
      some(steps) => arc_swing * (pi * (F64((taken + steps / 2) % steps) + 0.5) / F64(steps)).cos()
      none => jitter * (rng.float() - 0.5)
    }

    y += slope * stride + nudge * step
    ys.push(y)
  }

  ys
}

// Gives none where the crack would stop.
fn slope_across_stretch(tide: Tide, chart: Chart, x: F64, y: F64) -> F64? {
  point = chart.lift(x, y)
  stretch = tide.stretch_at(point)
  if stretch.amount < running_strain { return none }
  (next_x, next_y) = chart.flatten(point + stretch.direction.cross(point) * 1e-5)
  slope = (next_y - y) / (next_x - x)
  if slope.abs() <= steepest_slope { slope } else { none }
}

pub fn Course.span(self) -> F64 { step * F64(@ys.size - 1) }

pub fn Course.spans(self, x: F64) -> Bool { @first_x < x < @first_x + @span() }

pub fn Course.corners(self) -> List<(F64, F64)> {
  List.filled_by(@ys.size, i => (@first_x + step * F64(i), @ys[i]))
}

fn Course.steps_to(self, x: F64) -> F64 { (x - @first_x) * (1.0 / step) }

fn Course.segment_at(self, x: F64) -> Int { @steps_to(x).to_int_clamped(0, @ys.size - 2) }

pub fn Course.y_at(self, x: F64) -> F64 {
  i = @segment_at(x)
  @ys[i] + (@ys[i + 1] - @ys[i]) * (@steps_to(x) - F64(i))
}

// This is 1 halfway along, and falls to 0 at each tip.
pub fn Course.taper_at(self, x: F64) -> F64 {
  along = (x - @first_x) / @span()
  4.0 * along * (1.0 - along)
}
