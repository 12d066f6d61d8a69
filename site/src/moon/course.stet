// The line that a crack takes across its chart.
import math { pi }
import random { Rng }
import ./bounds { Bounds }
import ./sphere { Chart }
import ./tide { Tide, ice_strength }

// The tip takes its heading from the tide at the start of each leg.
const step = 0.00625
const steps_per_leg = 4

// Unless the tide stops it sooner, a tip meets thicker ice somewhere in this range.
const fewest_legs = 6
const most_legs = 64

// A crack's tip concentrates the strain, so it runs on through ice that it couldn't have begun in.
const running_strain = 0.3 * ice_strength

// A crack ends once it has turned this far from the way that it set out.
const steepest_slope = 1.2
const arc_swing = 0.5
const leg_jitter = 0.11
const step_jitter = 0.14

pub const most_length_per_x = (1.0).hypot(steepest_slope + arc_swing + leg_jitter + step_jitter)

// `ys` has the line's y at `first_x`, and at each step after that. `sway` is how far it strays to
// each side of the chart's x axis.
pub type Course { pub readonly first_x: F64, ys: List<F64>, pub readonly sway: Bounds }
  where ys.size >= 2
  claim every x: F64 {
    if @spans(x) { @sway.hold(@y_at(x)) }
  }

pub fn Course.new(first_x: F64, take ys: List<F64>) -> Course {
  unmeasured = Course { first_x, ys, sway: Bounds { low: -F64.infinity(), high: F64.infinity() } }
  sway = unmeasured.measure_sway()
  Course { ..unmeasured, sway }
}

// Runs both ways from the chart's center, keeping across the direction of greatest stretch.
pub fn Course.trace(tide: Tide, chart: Chart, edit rng: Rng) -> Course {
  arc_steps = if rng.chance(0.16) { some(rng.between(32, 56)) } else { none }
  behind = run(tide, chart, -step, arc_steps, edit rng)
  ahead = run(tide, chart, step, arc_steps, edit rng)
  Course(-step * F64(behind.size), behind.reversed() + [0.0] + ahead)
}

// The first leg is straight. After that the tip is nudged by flaws in the ice, and if the crack is
// slow, by the daily swing of the tide, which leaves a chain of arcs.
fn run(tide: Tide, chart: Chart, stride: F64, arc_steps: Int?, edit rng: Rng) -> List<F64> {
  var ys = List.filled(steps_per_leg, 0.0)
  var y = 0.0
  for _ in 1..rng.between(fewest_legs, most_legs) {
    slope = slope_across_stretch(tide, chart, stride * F64(ys.size), y) else break
    veer = leg_jitter * (2.0 * rng.float() - 1.0)
    for _ in 0..steps_per_leg {
      swing = arc_steps.map(steps => swing_after(ys.size, steps)) else 0.0
      y += slope * stride + (veer + swing + step_jitter * (2.0 * rng.float() - 1.0)) * step
      ys.push(y)
    }
  }

  ys
}

// A crack begins in the middle of an arc.
fn swing_after(steps: Int, arc_steps: Int) -> F64 {
  arc_swing * (pi * (F64((steps + arc_steps / 2) % arc_steps) + 0.5) / F64(arc_steps)).cos()
}

// Gives none where the crack would stop.
fn slope_across_stretch(tide: Tide, chart: Chart, x: F64, y: F64) -> F64? {
  point = chart.lift(x, y)
  stretch = tide.stretch_at(point)
  if stretch.amount < running_strain { return none }
  (next_x, next_y) = chart.flatten(point + stretch.direction.cross(point) * 1e-5)
  slope = (next_y - y) / (next_x - x)
  if slope.abs() <= steepest_slope { slope } else { none }
}

pub fn Course.span(self) -> F64 { step * F64(@ys.size - 1) }

pub fn Course.spans(self, x: F64) -> Bool { @first_x < x < @first_x + @span() }

pub fn Course.corners(self) -> List<(F64, F64)> {
  List.filled_by(@ys.size, i => (@first_x + step * F64(i), @ys[i]))
}

// The x of each corner, and of enough points between that no two are over `spacing` apart.
pub fn Course.xs_by(self, spacing: F64) -> List<F64> {
  var xs: List<F64> = [@first_x]
  for i in 1..@ys.size {
    parts = (step.hypot(@ys[i] - @ys[i - 1]) / spacing).ceil().to_int_clamped(1)
    for part in 1..=parts {
      xs.push(@first_x + step * (F64(i - 1) + F64(part) / F64(parts)))
    }
  }

  xs
}

fn Course.steps_to(self, x: F64) -> F64 { (x - @first_x) * (1.0 / step) }

fn Course.segment_at(self, x: F64) -> Int { @steps_to(x).to_int_clamped(0, @ys.size - 2) }

pub fn Course.y_at(self, x: F64) -> F64 {
  i = @segment_at(x)
  @ys[i] + (@ys[i + 1] - @ys[i]) * (@steps_to(x) - F64(i))
}

fn Course.measure_sway(self) -> Bounds {
  claim every x: F64 {
    if @spans(x) { result.hold(@y_at(x)) }
  }

  var sway = @sway_of(0)
  for i in 1..@ys.size - 1 {
    invariant every x: F64 {
      if @spans(x) and @segment_at(x) < i { sway.hold(@y_at(x)) }
    }

    sway = sway.joined(@sway_of(i))
  }

  sway
}

fn Course.sway_of(self, segment: Size) -> Bounds {
  require segment < @ys.size - 1
  claim every x: F64 {
    if @spans(x) and @segment_at(x) == segment { result.hold(@y_at(x)) }
  }

  @parts_of(segment).times(@ys[segment + 1] - @ys[segment]).added_to(@ys[segment])
}

// How far along a segment an x can be. That's 0 to 1, but rounding can put a tip just beyond it.
fn Course.parts_of(self, segment: Size) -> Bounds {
  claim every x: F64 {
    if @spans(x) and @segment_at(x) == segment { result.hold(@steps_to(x) - F64(segment)) }
  }

  start = if segment == 0 { @steps_to(@first_x) } else { F64(segment) }
  end = if segment == @ys.size - 2 { @steps_to(@first_x + @span()) } else { F64(segment + 1) }

  // Each part of `steps_to` keeps x between the tips, and `segment_at` then rounds down.
  prove every x: F64 {
    if @spans(x) {
      not (x - @first_x < @first_x - @first_x)
        and not (x - @first_x > @first_x + @span() - @first_x)
    }
  }

  prove every x: F64 {
    if @spans(x) {
      not (@steps_to(x) < @steps_to(@first_x))
        and not (@steps_to(x) > @steps_to(@first_x + @span()))
    }
  }

  prove every x: F64 {
    if @spans(x) and @segment_at(x) == segment { not (@steps_to(x) < start) }
  }

  prove every x: F64 {
    if @spans(x) and @segment_at(x) == segment { not (@steps_to(x) > end) }
  }

  Bounds { low: start - F64(segment), high: end - F64(segment) }
}

// This is 1 halfway along, and falls to 0 at each tip.
pub fn Course.taper_at(self, x: F64) -> F64 {
  along = (x - @first_x) / @span()
  4.0 * along * (1.0 - along)
}
