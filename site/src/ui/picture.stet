// A canvas that keeps up with a shot. It shows a quick draft of each change, and sharpens that
// once the changes stop.
import browser
import ../paint/shot { Shot }
import ./darkroom { develop }

const most_pixels = 3_500_000.0
const fewest_draft_pixels = 14_000.0
const most_draft_pixels = 600_000.0
const pause_before_sharpening = 90ms

data Order { shot: Shot, width: Size, height: Size }

// `draft_ms` is how long a draft should take.
pub view Picture(shot: Shot, draft_ms: F64 = 55.0, ...canvas) {
  var size: (Size, Size)? = none
  var finished: Order? = none
  var draft_pixels = 2500.0 * draft_ms
  live order = @size.map(((width, height)) => Order { shot, width, height })

  fn measure(canvas: HTMLCanvasElement) {
    ratio = window.device_pixel_ratio
    @size = fit(F64(canvas.client_width) * ratio, F64(canvas.client_height) * ratio, most_pixels)
  }

  // Drafts grow or shrink until they take about as long as they're meant to on this device.
  fn paint_draft(canvas: HTMLCanvasElement, wanted: Order) {
    (width, height) = fit(F64(wanted.width), F64(wanted.height), @draft_pixels)
    began = Clock.monotonic()
    show(canvas, await develop(wanted.shot, width, height, () => true) else return, wanted)
    spare = draft_ms / F64(max((Clock.monotonic() - began).ms(), 1))
    @draft_pixels =
      (@draft_pixels * spare.clamp(0.8, 1.15)).clamp(fewest_draft_pixels, most_draft_pixels)
  }

  fn keep_painted(canvas: HTMLCanvasElement) {
    ResizeObserver(_ => measure(canvas)).observe(canvas)
    loop {
      await until @order != @finished
      wanted = @order else continue
      @finished = none
      await paint_draft(canvas, wanted)
      await race(() => await sleep(pause_before_sharpening), () => await until @order != wanted)
      sharp = await develop(wanted.shot, wanted.width, wanted.height, () => @order == wanted)
      show(canvas, sharp else continue, wanted)
      @finished = wanted
    }
  }

  <canvas
    role="img"
    aria-busy={@finished is none or @order != @finished}
    on.mount={await keep_painted(element)}
    ...
  ></canvas>
}

// Shrinks a size, keeping its shape, until it has about that many pixels at most.
fn fit(width: F64, height: F64, pixels: F64) -> (Size, Size) {
  scale = min((pixels / max(width * height, 1.0)).sqrt(), 1.0)
  (
    (width * scale).round().to_int_clamped(2, 16_384),
    (height * scale).round().to_int_clamped(2, 16_384),
  )
}

fn show(canvas: HTMLCanvasElement, sheet: OffscreenCanvas, order: Order) {
  if canvas.width != order.width { canvas.width = order.width }
  if canvas.height != order.height { canvas.height = order.height }
  pen = canvas.get_context("2d") else return
  pen.draw_image(sheet, 0, 0, order.width, order.height)
}
