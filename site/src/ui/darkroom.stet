// Shares out the painting of a picture among the device's cores.
import browser
import worker
import ../paint/render
import ../paint/shot { Shot }

// A picture that's no longer wanted is given up between strips, so they're kept small. But each
// one grows the history afresh, so they aren't tiny.
const fewest_pixels_per_strip = 15_000
const most_pixels_per_strip = 60_000
const most_workers = 8

// Gives none if `is_wanted` turns false before the picture is finished.
pub fn develop(shot: Shot, width: Size, height: Size, is_wanted: fn() -> Bool) -> OffscreenCanvas? {
  workers = navigator.hardware_concurrency.to_int_clamped(1, most_workers)
  strips = min(count_strips(width * height, workers), height)
  sheet = OffscreenCanvas(width, height)
  pen = sheet.get_context("2d") else panic("a new canvas has a 2D context")
  finished = await all_of(List.filled_by(workers, i => i), first => {
    for strip in first..strips by workers {
      if not is_wanted() { return false }
      (top, bottom) = (height * strip / strips, height * (strip + 1) / strips)
      bytes = await paint_strip(shot, width, height, top, bottom)
      pen.put_image_data(ImageData(Uint8ClampedArray(bytes), width), 0, top)
    }

    true
  })

  if finished.has(false) { none } else { sheet }
}

fn count_strips(pixels: Int, workers: Int) -> Int {
  workers.clamp(pixels.ceil_div(most_pixels_per_strip), pixels.ceil_div(fewest_pixels_per_strip))
}

// If no worker will start, the page paints the strip itself.
fn paint_strip(shot: Shot, width: Size, height: Size, top: Size, bottom: Size) -> List<u8> {
  painted = await worker.run(() => render.paint_rows(shot, width, height, top, bottom))
  painted else render.paint_rows(shot, width, height, top, bottom)
}
