// Writing on a picture.
import browser
import math { tau }
import ../paint/labels { Label, Labeling, dot_radius, lay_out, outline_width, shifts_on }
import ../paint/projection { FlatMap }
import ./darkroom { Order, pen_of }

// This is a part of the type's size.
const baseline_depth = 0.9

// Words are written through a port, so that a test can read them.
pub port Lettering {
  write(pen: OffscreenCanvasRenderingContext2D, words: Str, x: Int, y: Int)
}

pub data CanvasLettering {}

pub CanvasLettering is Lettering {
  fn write(self, pen: OffscreenCanvasRenderingContext2D, words: Str, x: Int, y: Int) {
    pen.fill_text(words, x, y)
  }
}

pub data Caption { title: Text, detail: Text }

pub fn add_caption(sheet: OffscreenCanvas, caption: Caption) {
  pen = pen_of(sheet)
  pen.shadow_color = "black"
  pen.shadow_blur = 14
  pen.fill_style = "#eef4fa"
  pen.font = "italic 96px Palatino, Georgia, serif"
  Lettering.write(pen, caption.title, 64, sheet.height - 112)
  pen.font = "30px system-ui, sans-serif"
  Lettering.write(pen, caption.detail, 66, sheet.height - 56)
}

// Puts an order's names and dots on its picture, as small sheets. A clear sheet as large as the
// picture would be simpler, but slows playback on a fine screen. `stamp` draws a sheet with its top
// left corner at a position, since the pens of a shown picture and a saved one differ in type.
pub fn add_names(order: Order, stamp: fn(OffscreenCanvas, F64, F64)) {
  Labeling { labels, map, type_size } = labeling_of(order) else return
  for label in labels {
    name = draw_name(label, type_size)
    for shift in shifts_on(map) {
      // Lettering would blur if it fell between pixels.
      stamp(name, F64(label.plot.left) + (shift + 0.5).floor(), F64(label.plot.top))
    }
  }

  // The dots go on last, so that no other crater's name can hide one.
  dot = draw_dot(type_size)
  middle = F64(dot.width) / 2.0
  for label in labels {
    for shift in shifts_on(map) { stamp(dot, label.x + shift - middle, label.y - middle) }
  }
}

// The names that fit on a picture, as this browser measures them. Only a flat map has any.
pub fn labeling_of(order: Order) -> Labeling? {
  Order { shot, width, height, landmarks, type_size } = order
  :map(center) = shot.framing else return none
  if landmarks.is_empty() { return none }
  map = FlatMap { center, width, height }
  ruler = pen_for_names(OffscreenCanvas(1, 1), type_size)
  labels = lay_out(landmarks, map, type_size, name => ruler.measure_text(name).width)
  Labeling { labels, map, type_size }
}

// White with a dark outline shows on any ground. The outline's color is --space in style.css.
fn pen_for_names(sheet: OffscreenCanvas, type_size: F64) -> OffscreenCanvasRenderingContext2D {
  pen = pen_of(sheet)
  pen.font = "600 {type_size}px system-ui, sans-serif"
  pen.text_align = :center
  pen.fill_style = "white"
  pen.stroke_style = "#04060b"
  pen.line_width = 2.0 * outline_width * type_size
  pen.line_join = :round
  pen
}

fn draw_name(label: Label, type_size: F64) -> OffscreenCanvas {
  sheet = OffscreenCanvas(label.plot.width, label.plot.height)
  pen = pen_for_names(sheet, type_size)
  (x, y) = (label.plot.width / 2, (baseline_depth * type_size).round().to_int_clamped(0))
  pen.stroke_text(label.name, x, y)
  Lettering.write(pen, label.name, x, y)
  sheet
}

fn draw_dot(type_size: F64) -> OffscreenCanvas {
  middle = ((dot_radius + outline_width) * type_size).ceil().to_int_clamped(1)
  sheet = OffscreenCanvas(2 * middle, 2 * middle)
  pen = pen_for_names(sheet, type_size)
  pen.arc(middle, middle, dot_radius * type_size, 0, tau)
  pen.stroke()
  pen.fill()
  sheet
}
