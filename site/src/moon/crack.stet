// A crack, and how it moves the ground on either side.
import random { Rng }
import ./bounds { Block }
import ./course { Course, most_length_per_x }
import ./recipe { Drift }
import ./sphere { Chart, Vector, radius_km }
import ./tide { Tide, ice_strength }

// The moon can't grow, so ice within this distance of a crack is squeezed to make room for it.
const reach = 0.34

const thinnest_half_width = 0.0022
const widest_half_width = 0.04

// Anything narrower is a ridge, and anything wider is a band.
const band_half_width = 0.009

// The crack began at the center of its chart, whose y axis is the direction of greatest stretch
// there. Each side slid along it by `slip`, in opposite directions.
pub data Crack { chart: Chart, course: Course, half_width: F64, slip: F64 }

// Opens a crack at `origin`, or gives none if the ice there holds.
pub fn Crack.open(tide: Tide, origin: Vector, drift: Drift, edit rng: Rng) -> Crack? {
  claim (result is not none) == (tide.stretch_at(origin).amount > ice_strength)
  claim if result is some(crack) {
    identical(crack.chart.center, origin)
      and identical(crack.chart.y_axis, tide.stretch_at(origin).direction)
  }

  stretch = tide.stretch_at(origin)
  if not (stretch.amount > ice_strength) { return none }
  chart = Chart {
    center: origin,
    x_axis: stretch.direction.cross(origin),
    y_axis: stretch.direction,
  }

  course = Course.trace(tide, chart, edit rng)
  half_width = choose_half_width(stretch.amount, course.span(), edit rng)

  // The drifting shell shears one way in the north, and the other way in the south.
  slip = (F64(drift) * 0.0007 * course.span() * rng.float().powi(2)).copysign(origin.z)
  Crack { chart, course, half_width, slip }
}

// Most cracks stay thin. A few spread wide, and more so the further the ice was past breaking.
fn choose_half_width(strain: F64, span: F64, edit rng: Rng) -> F64 {
  excess = (strain / ice_strength - 1.0).sqrt()
  spread = if rng.chance(0.26) { 0.014 + 0.034 * rng.float() } else { 0.004 * rng.float() }
  min(thinnest_half_width + spread * excess, min(widest_half_width, span * 0.032))
}

pub fn Crack.is_band(self) -> Bool { @half_width > band_half_width }

// How far the banks parted halfway along.
pub fn Crack.width_km(self) -> F64 {
  x = @course.first_x + @course.span() / 2.0
  y = @course.y_at(x)
  sphere.distance(@chart.lift(x, y - @half_width), @chart.lift(x, y + @half_width)) * radius_km
}

// Where a point is in relation to a crack. `gap` is half of the opening at that part of the crack,
// `offset` is the signed distance from its middle, and `before` is where that ice used to be.
pub data Bank { x: F64, offset: F64, gap: F64, before: Vector }

// Whether this is fresh ice, which didn't exist before the crack opened.
pub fn Bank.is_inside(self) -> Bool { @offset.abs() < @gap }

// Undoes the crack for one point, or gives none if it's out of reach. `opening` runs from 0 for a
// crack that's still shut to 1 for one that has finished.
pub inline fn Crack.bank_at(self, point: Vector, opening: F64) -> Bank? {
  (x, y) = @chart.flatten(point)
  if not @course.spans(x) { return none }
  offset = y - @course.y_at(x)
  if not (offset.abs() < reach) { return none }

  taper = @course.taper_at(x) * opening
  gap = @half_width * taper
  away = max(offset.abs() - gap, 0.0) / (reach - gap)
  side = (1.0).copysign(offset)
  old_x = x - side * @slip * taper * (1.0 - away)
  before = @chart.lift(old_x, @course.y_at(old_x) + side * away * reach)
  Bank { x, offset, gap, before }
}

// This is false only if the crack moves nothing within `radius` of `center`. It fits more closely
// than `misses`, which suits the painter's small tiles, but it's only tested.
pub fn Crack.may_reach(self, center: Vector, radius: F64) -> Bool {
  // No crack runs round to the back of its chart.
  nearness = 1.0 + center.dot(@chart.center)
  if nearness + radius < 0.4 { return false }
  if nearness <= radius { return true }

  margin = 2.0 * radius / (nearness - radius)
  (x, y) = @chart.flatten(center)
  nearest_x = x.clamp(@course.first_x, @course.first_x + @course.span())
  (x - nearest_x).abs() <= margin
    and (y - @course.y_at(nearest_x)).abs() < reach + margin * most_length_per_x
}

// This is true only if the crack moves nothing in the block.
pub fn Crack.misses(self, block: Block) -> Bool {
  claim every point: Vector {
    every opening: F64 {
      if result and block.holds(point) { @bank_at(point, opening) is none }
    }
  }

  (xs, ys) = block.flatten(@chart) else return false
  if xs.high <= @course.first_x or xs.low >= @course.first_x + @course.span() { return true }
  offsets = ys.minus(@course.sway)
  offsets.low >= reach or offsets.high <= -reach
}

// Where the crack takes the ice that was at `point`. This is the reverse of `bank_at`.
pub fn Crack.carry(self, point: Vector, opening: F64) -> Vector {
  (old_x, old_y) = @chart.flatten(point)
  if not @course.spans(old_x) { return point }
  offset = old_y - @course.y_at(old_x)
  if offset.abs() >= reach { return point }

  // The slide depends on where it ends, but so slightly that a few guesses settle it.
  (side, away) = ((1.0).copysign(offset), offset.abs() / reach)
  var x = old_x
  for _ in 0..8 {
    x = old_x + side * @slip * @course.taper_at(x) * opening * (1.0 - away)
  }

  gap = @half_width * @course.taper_at(x) * opening
  @chart.lift(x, @course.y_at(x) + side * (gap + away * (reach - gap)))
}

// Points along the middle of the crack, from tip to tip, as it was when it opened.
pub fn Crack.line(self) -> List<Vector> { @course.corners().map(((x, y)) => @chart.lift(x, y)) }

// The same line, with its points no more than `spacing` apart. A chart never shrinks a distance.
pub fn Crack.line_by(self, spacing: F64) -> List<Vector> {
  @course.xs_by(spacing).map(x => @chart.lift(x, @course.y_at(x)))
}

// Points along both banks of the finished crack, about `spacing` apart and `margin` outside it.
pub fn Crack.banks_by(self, spacing: F64, margin: F64) -> List<Vector> {
  var points = List<Vector>()
  for side in [1.0, -1.0] {
    for x in @course.xs_by(spacing) {
      offset = side * (@half_width * @course.taper_at(x) + margin)
      points.push(@chart.lift(x, @course.y_at(x) + offset))
    }
  }

  points
}

pub fn Crack.length_km(self) -> F64 {
  line = @line()
  var length = 0.0
  for i in 1..line.size { length += sphere.distance(line[i - 1], line[i]) }
  length * radius_km
}
