// Which scar a click on a picture means. `Frame.target_at` has the whole rule.
import math { tau }
import ../moon/history { Event }
import ../moon/sphere { Chart, Vector }
import ../moon/strata { maker_of, older_never_cuts_younger, youngest_over }
import ./labels { Labeling }
import ./projection { FlatMap, Globe, ground_on_map }
import ./shot { Framing }

const ridge_tolerance_pixels = 2.0

// A ridge can be far thinner than a pixel, so these are under a tenth of one apart.
const ridge_samples = 1500

// Points that turn by this part of a circle never line up, so no ridge can run between their rows.
const golden_turn = 0.381966

const shell_tolerance_pixels = 8.0

// The shell is searched in rings that are a pixel apart, and whose points are under two apart.
const shell_rings = 8
const points_per_ring = 32

// A picture as it is on the page, in the page's pixels. Only a map with names has a labeling.
pub data Frame { framing: Framing, width: F64, height: F64, labeling: Labeling? = none }

pub type Target = sky | shell | scar(Size)

// The first of these steps that applies decides.
pub fn Frame.target_at(self, events: [Event], x: F64, y: F64) -> Target {
  claim if @dot_at(x, y) is some(crater) { result == :scar(crater) }

  // Any other click on a scar opens that scar, or else a younger ridge if it isn't one itself.
  claim if @dot_at(x, y) is none
      and @ground_clicked(x, y) is some(ground)
      and youngest_over(events, ground) is some(clicked) {
    result is :scar(opened)
      and (opened == clicked
        or (opened > clicked and events[opened].is_ridge() and not events[clicked].is_ridge()))
  }

  // A dot opens its crater, whatever is under it.
  if @dot_at(x, y) is some(crater) { return :scar(crater) }

  // The sky opens nothing.
  place = @ground_clicked(x, y) else return :sky

  // The original shell opens the nearest scar, since a thin crack is hard to point at.
  under = maker_of(events, place) else {
    tolerance = shell_tolerance_pixels * @pixel_size()
    return :scar(maker_near(events, place, tolerance) else return :shell)
  }

  // A ridge opens itself.
  if events[under].is_ridge() { return :scar(under) }

  // A crater or a band opens the nearest younger ridge, or else itself.
  :scar(first_ridge_after(events, under, @ground_round(x, y)) else under)
}

// Dots are drawn in the canvas's pixels, which may be finer or coarser than the page's.
fn Frame.dot_at(self, x: F64, y: F64) -> Size? {
  labeling = try @labeling
  map = labeling.map
  (column, row) = pixel_of(map, x * F64(map.width) / @width, y * F64(map.height) / @height)
  labeling.dot_on(column, row)
}

// The ground that a click is on. On the map, that's the ground that its pixel shows.
fn Frame.ground_clicked(self, x: F64, y: F64) -> Vector? {
  :map(center) = @framing else return @ground_at(x, y)
  map = @flat_map(center)
  (column, row) = pixel_of(map, x, y)
  map.ground_at(column, row)
}

// The ground at just this position. The search for a ridge can't go by pixels, as a click does,
// since a thin ridge can pass between their middles.
fn Frame.ground_at(self, x: F64, y: F64) -> Vector? {
  match @framing {
    :globe(camera, _) => Globe(camera, @width, @height).ground_at(x, y)
    :map(center) if 0.0 <= y <= @height => ground_on_map(center, @width, @height, x, y)
    :map(_) => none
  }
}

// The ground within a ridge's tolerance of a position, in a spiral from the nearest outward.
fn Frame.ground_round(self, x: F64, y: F64) -> List<Vector> {
  List.filled_by(ridge_samples, i => F64(i)).filter_map(step => {
    away = ridge_tolerance_pixels * (step / F64(ridge_samples)).sqrt()
    angle = tau * golden_turn * step
    @ground_at(x + away * angle.cos(), y + away * angle.sin())
  })
}

// The width of a pixel in the middle of the picture, in moon radii.
fn Frame.pixel_size(self) -> F64 {
  match @framing {
    :globe(camera, _) => 1.0 / camera.radius(@width, @height)
    :map(center) => @flat_map(center).pixel_size()
  }
}

fn Frame.flat_map(self, center: F64) -> FlatMap {
  FlatMap { center, width: @width.to_int_clamped(2), height: @height.to_int_clamped(1) }
}

fn pixel_of(map: FlatMap, x: F64, y: F64) -> (Size, Size) {
  (x.to_int_clamped(0, map.width - 1), y.to_int_clamped(0, map.height - 1))
}

// Which event made the nearest scar that's within `tolerance` of a point.
fn maker_near(events: [Event], point: Vector, tolerance: F64) -> Int? {
  for ring in 0..=shell_rings {
    radius = tolerance * F64(ring) / F64(shell_rings)
    for place in Chart.upright(point).circle(radius, points_per_ring) {
      if maker_of(events, place) is some(index) { return index }
    }
  }

  none
}

spec fn is_on_ridge_after(events: [Event], index: Size, point: Vector) -> Bool {
  youngest_over(events, point) is some(maker) and maker > index and events[maker].is_ridge()
}

// The ridge that holds the first of these points to be on one that's younger than an event.
fn first_ridge_after(events: [Event], index: Size, points: [Vector]) -> Int? {
  require index < events.size

  claim match points.first_where(point => is_on_ridge_after(events, index, point)) {
    some(point) => result == youngest_over(events, point)
    none => result is none
  }

  younger = events[index + 1..]
  for point in points {
    proof older_never_cuts_younger(events, index + 1, point)
    if maker_of(younger, point) is some(later) and younger[later].is_ridge() {
      return index + 1 + later
    }
  }

  none
}
