// Which scar a click on a picture means.
import ../moon/history { Event }
import ../moon/sphere { Vector }
import ../moon/strata { maker_near }
import ./projection { FlatMap, Globe }
import ./shot { Framing }

const shell_tolerance_pixels = 8.0

// A picture as it is on the page, in the page's pixels.
pub data Frame { framing: Framing, width: F64, height: F64 }

pub type Target = sky | shell | scar(Size)

pub fn Frame.target_at(self, events: [Event], x: F64, y: F64) -> Target {
  (place, pixel_size) = @pixel_at(x, y) else return :sky
  :scar(maker_near(events, place, shell_tolerance_pixels * pixel_size) else return :shell)
}

// The ground of the pixel that's pointed at, and the size of a pixel there. It's none in the sky.
fn Frame.pixel_at(self, x: F64, y: F64) -> (Vector, F64)? {
  match @framing {
    :globe(camera, _) => {
      globe = Globe(camera, @width, @height)
      (try globe.ground_at(x, y), 1.0 / globe.radius)
    }
    :map(center) => {
      map = FlatMap { center, width: @width.to_int_clamped(2), height: @height.to_int_clamped(1) }
      (column, row) = (x.to_int_clamped(0, map.width - 1), y.to_int_clamped(0, map.height - 1))
      (map.ground_at(column, row), map.pixel_size())
    }
  }
}
