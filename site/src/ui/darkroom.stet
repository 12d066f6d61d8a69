// Shares out the painting of a picture among the device's cores.
import browser
import worker
import ../moon/landmarks { Landmark }
import ../paint/render
import ../paint/shot { Shot }

// A picture that's no longer wanted is given up between strips, so they're kept small. But each
// one grows the history afresh, so they aren't tiny.
const fewest_pixels_per_strip = 15_000
const most_pixels_per_strip = 60_000
const most_workers = 8

// A picture to show or save. The names go with the shot, so that they're never ahead of the ground
// that's been painted.
pub data Order { shot: Shot, width: Size, height: Size, landmarks: List<Landmark>, type_size: F64 }

data Strip { top: Int, pixels: ImageData }

// Gives none if `is_wanted` turns false before the picture is finished.
pub fn develop(shot: Shot, width: Size, height: Size, is_wanted: fn() -> Bool) -> OffscreenCanvas? {
  workers = navigator.hardware_concurrency.to_int_clamped(1, most_workers)
  strips = min(count_strips(width * height, workers), height)
  shares = await all_of(List.filled_by(workers, i => i), first => {
    var share = List<Strip>()
    for strip in first..strips by workers {
      if not is_wanted() { return none }
      (top, bottom) = (height * strip / strips, height * (strip + 1) / strips)
      bytes = await paint_strip(shot, width, height, top, bottom)
      share.push(Strip { top, pixels: ImageData(Uint8ClampedArray(bytes), width) })
    }

    some(share)
  })

  var painted = List<Strip>()
  for share in shares { painted.extend(try share) }

  // A reset of the browser's graphics wipes every canvas, so the strips wait outside one until now.
  sheet = OffscreenCanvas(width, height)
  pen = pen_of(sheet)
  for strip in painted { pen.put_image_data(strip.pixels, 0, strip.top) }
  sheet
}

// A canvas refuses a 2D context only if it already has another kind, which would be a bug here.
pub fn pen_of(sheet: OffscreenCanvas) -> OffscreenCanvasRenderingContext2D {
  sheet.get_context("2d") else panic("every canvas is 2D")
}

// A developed sheet's strips are opaque and run right across it, so one column shows any that a
// reset has wiped.
pub fn has_every_row(sheet: OffscreenCanvas) -> Bool {
  column = pen_of(sheet).get_image_data(0, 0, 1, sheet.height) catch _ { return false }
  column.data.list().chunks(4).all(pixel => pixel[3] > 0)
}

fn count_strips(pixels: Int, workers: Int) -> Int {
  workers.clamp(pixels.ceil_div(most_pixels_per_strip), pixels.ceil_div(fewest_pixels_per_strip))
}

// If no worker will start, the page paints the strip itself.
fn paint_strip(shot: Shot, width: Size, height: Size, top: Size, bottom: Size) -> List<u8> {
  painted = await worker.run(() => render.paint_rows(shot, width, height, top, bottom))
  painted else render.paint_rows(shot, width, height, top, bottom)
}
