// Which scar a click on a picture means.
import math { tau }
import ../moon/history { Event }
import ../moon/sphere { Vector, point_at }
import ../moon/strata { first_ridge_after, maker_near, maker_of, youngest_over }
import ./projection { FlatMap, Globe }
import ./shot { Framing }

const shell_tolerance_pixels = 8.0
const ridge_tolerance_pixels = 2.0

// A ridge can be far thinner than a pixel, so these are under a tenth of one apart.
const ridge_samples = 1500

// Points that turn by this part of a circle never line up, so no ridge can run between their rows.
const golden_turn = 0.381966

// A picture as it is on the page, in the page's pixels.
pub data Frame { framing: Framing, width: F64, height: F64 }

pub type Target = sky | shell | scar(Size)

pub fn Frame.target_at(self, events: [Event], x: F64, y: F64) -> Target {
  // A click on a scar opens that scar, or else a younger ridge if it isn't one itself.
  claim if @pixel_at(x, y) is some((ground, _)) and youngest_over(events, ground) is some(clicked) {
    result is :scar(opened)
      and (opened == clicked
        or (opened > clicked and events[opened].is_ridge() and not events[clicked].is_ridge()))
  }

  (place, pixel_size) = @pixel_at(x, y) else return :sky
  if maker_of(events, place) is some(under) {
    if events[under].is_ridge() { return :scar(under) }
    return :scar(first_ridge_after(events, under, @ground_round(x, y)) else under)
  }

  :scar(maker_near(events, place, shell_tolerance_pixels * pixel_size) else return :shell)
}

// The ground within a ridge's tolerance of a position, in a spiral from the nearest outward.
fn Frame.ground_round(self, x: F64, y: F64) -> List<Vector> {
  List.filled_by(ridge_samples, i => F64(i)).filter_map(step => {
    away = ridge_tolerance_pixels * (step / F64(ridge_samples)).sqrt()
    angle = tau * golden_turn * step
    @ground_at(x + away * angle.cos(), y + away * angle.sin())
  })
}

// The ground at a position, which needn't be a pixel's middle.
fn Frame.ground_at(self, x: F64, y: F64) -> Vector? {
  match @framing {
    :globe(camera, _) => Globe(camera, @width, @height).ground_at(x, y)
    :map(center) if 0.0 <= y <= @height =>
      point_at(90.0 - 180.0 * y / @height, center - 180.0 + 360.0 * (x - 0.5) / (@width - 1.0))
    :map(_) => none
  }
}

// The ground of the pixel that's pointed at, and the size of a pixel there. It's none in the sky.
fn Frame.pixel_at(self, x: F64, y: F64) -> (Vector, F64)? {
  match @framing {
    :globe(camera, _) => {
      globe = Globe(camera, @width, @height)
      (try globe.ground_at(x, y), 1.0 / globe.radius)
    }
    :map(center) => {
      map = FlatMap { center, width: @width.to_int_clamped(2), height: @height.to_int_clamped(1) }
      (column, row) = (x.to_int_clamped(0, map.width - 1), y.to_int_clamped(0, map.height - 1))
      (map.ground_at(column, row), map.pixel_size())
    }
  }
}
