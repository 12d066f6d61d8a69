// A canvas that keeps up with a shot. It shows a quick draft of each change, and sharpens that
// once the changes stop.
import browser
import ../moon/landmarks { Landmark }
import ../paint/labels { Labeling }
import ../paint/shot { Shot }
import ./darkroom { Order, develop }
import ./lettering { add_names, labeling_of }

const most_pixels = 3_500_000.0
const fewest_draft_pixels = 14_000.0
const most_draft_pixels = 600_000.0
const pause_before_sharpening = 90ms
const type_pixels = 13.0

// `draft_ms` is how long a draft should take.
pub view Picture(shot: Shot, landmarks: [Landmark] = [], draft_ms: F64 = 55.0, ...canvas) {
  var size: (Size, Size)? = none
  var type_size = type_pixels
  var finished: Order? = none
  var draft_pixels = 2500.0 * draft_ms
  live order =
    @size.map(((width, height)) => Order { shot, width, height, landmarks, type_size: @type_size })

  fn measure(canvas: HTMLCanvasElement) {
    ratio = window.device_pixel_ratio
    (width, height) =
      fit(F64(canvas.client_width) * ratio, F64(canvas.client_height) * ratio, most_pixels)
    @size = (width, height)
    @type_size = type_size_on(canvas, width)
  }

  // Drafts grow or shrink until they take about as long as they're meant to on this device.
  fn paint_draft(canvas: HTMLCanvasElement, wanted: Order) {
    (width, height) = fit(F64(wanted.width), F64(wanted.height), @draft_pixels)
    began = Clock.monotonic()
    show(canvas, await develop(wanted.shot, width, height, () => true) else return, wanted)
    spare = draft_ms / F64(max((Clock.monotonic() - began).ms(), 1))
    @draft_pixels =
      (@draft_pixels * spare.clamp(0.8, 1.15)).clamp(fewest_draft_pixels, most_draft_pixels)
  }

  fn keep_painted(canvas: HTMLCanvasElement) {
    ResizeObserver(_ => measure(canvas)).observe(canvas)

    // After a reset of the browser's graphics, the canvas comes back empty.
    canvas.on("contextrestored", _ => @finished = none)
    loop {
      await until @order != @finished
      wanted = @order else continue
      @finished = none
      await paint_draft(canvas, wanted)
      await race(() => await sleep(pause_before_sharpening), () => await until @order != wanted)
      sharp = await develop(wanted.shot, wanted.width, wanted.height, () => @order == wanted)
      show(canvas, sharp else continue, wanted)
      @finished = wanted
    }
  }

  <canvas
    role="img"
    aria-busy={@finished is none or @order != @finished}
    on.mount={await keep_painted(element)}
    ...
  ></canvas>
}

// The canvas's pixels may be finer or coarser than the page's.
fn type_size_on(canvas: HTMLCanvasElement, width: Size) -> F64 {
  type_pixels * F64(width) / F64(max(canvas.client_width, 1))
}

// The names as a Picture's canvas has them.
pub fn labeling_on(canvas: HTMLCanvasElement, shot: Shot, landmarks: [Landmark]) -> Labeling? {
  (width, height) = (canvas.width, canvas.height)
  labeling_of(Order { shot, width, height, landmarks, type_size: type_size_on(canvas, width) })
}

// Shrinks a size, keeping its shape, until it has about that many pixels at most.
fn fit(width: F64, height: F64, pixels: F64) -> (Size, Size) {
  scale = min((pixels / max(width * height, 1.0)).sqrt(), 1.0)
  (
    (width * scale).round().to_int_clamped(2, 16_384),
    (height * scale).round().to_int_clamped(2, 16_384),
  )
}

fn show(canvas: HTMLCanvasElement, sheet: OffscreenCanvas, order: Order) {
  if canvas.width != order.width { canvas.width = order.width }
  if canvas.height != order.height { canvas.height = order.height }
  pen = canvas.get_context("2d") else panic("every canvas is 2D")
  pen.draw_image(sheet, 0, 0, order.width, order.height)

  // The names go on at full size, so they're sharp even on a draft.
  add_names(order, (stamp, x, y) => pen.draw_image(stamp, x, y))
}
