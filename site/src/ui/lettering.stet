// Writing on a picture.
import browser
import math { tau }
import ../moon/landmarks { Landmark }
import ../paint/labels { Label, Labeling, dot_radius, lay_out, outline_width, shifts_on }
import ../paint/projection { FlatMap }
import ../paint/shot { Shot }

// This is a part of the type's size.
const baseline_depth = 0.9

// Words are written through a port, so that a test can read them.
pub port Lettering {
  write(pen: OffscreenCanvasRenderingContext2D, words: Str, x: Int, y: Int)
}

pub data CanvasLettering {}

pub CanvasLettering is Lettering {
  fn write(self, pen: OffscreenCanvasRenderingContext2D, words: Str, x: Int, y: Int) {
    pen.fill_text(words, x, y)
  }
}

// A small picture, and where its top left corner goes on a large one.
pub data Stamp { sheet: OffscreenCanvas, x: F64, y: F64 }

// The names and dots for a picture of that size, which has none unless it's a flat map. A clear
// sheet as large as the picture would be simpler, but slows playback on a fine screen.
pub fn name_stamps(
  landmarks: [Landmark],
  shot: Shot,
  width: Size,
  height: Size,
  type_size: F64,
) -> List<Stamp> {
  Labeling { labels, map, .. } = labeling_of(landmarks, shot, width, height, type_size) else return []
  dot = draw_dot(type_size)
  middle = F64(dot.width) / 2.0

  var names = List<Stamp>(), dots = List<Stamp>()
  for label in labels {
    sheet = draw_name(label, type_size)
    for shift in shifts_on(map) {
      // Lettering would blur if it fell between pixels.
      names.push(Stamp {
        sheet,
        x: F64(label.plot.left) + (shift + 0.5).floor(),
        y: F64(label.plot.top),
      })

      dots.push(Stamp { sheet: dot, x: label.x + shift - middle, y: label.y - middle })
    }
  }

  // The dots go on last, so that no other crater's name can hide one.
  names + dots
}

// The names that fit on a picture, as this browser measures them. Only a flat map has any.
pub fn labeling_of(landmarks: [Landmark], shot: Shot, width: Size, height: Size, type_size: F64) -> Labeling? {
  :map(center) = shot.framing else return none
  if landmarks.is_empty() { return none }
  map = FlatMap { center, width, height }
  ruler = pen_for(OffscreenCanvas(1, 1), type_size)
  labels = lay_out(landmarks, map, type_size, name => ruler.measure_text(name).width)
  Labeling { labels, map, type_size }
}

// White with a dark outline shows on any ground.
fn pen_for(sheet: OffscreenCanvas, type_size: F64) -> OffscreenCanvasRenderingContext2D {
  pen = sheet.get_context("2d") else panic("a new canvas has a 2D context")
  pen.font = "600 {type_size}px system-ui, sans-serif"
  pen.text_align = :center
  pen.fill_style = "white"
  pen.stroke_style = "#04060b"
  pen.line_width = 2.0 * outline_width * type_size
  pen.line_join = :round
  pen
}

fn draw_name(label: Label, type_size: F64) -> OffscreenCanvas {
  sheet = OffscreenCanvas(label.plot.width, label.plot.height)
  pen = pen_for(sheet, type_size)
  (x, y) = (label.plot.width / 2, (baseline_depth * type_size).round().to_int_clamped(0))
  pen.stroke_text(label.name, x, y)
  Lettering.write(pen, label.name, x, y)
  sheet
}

fn draw_dot(type_size: F64) -> OffscreenCanvas {
  middle = ((dot_radius + outline_width) * type_size).ceil().to_int_clamped(1)
  sheet = OffscreenCanvas(2 * middle, 2 * middle)
  pen = pen_for(sheet, type_size)
  pen.arc(middle, middle, dot_radius * type_size, 0, tau)
  pen.stroke()
  pen.fill()
  sheet
}
