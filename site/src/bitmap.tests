// Reads back the pixels of a PNG that the page has saved.
import gzip

// Four bytes for each pixel, which are red, green, blue and alpha.
pub data Bitmap { width: Size, height: Size, bytes: List<u8> }

pub fn Bitmap.row(self, row: Size) -> [u8] { @bytes[4 * @width * row..4 * @width * (row + 1)] }

pub fn Bitmap.from_png(png: [u8]) -> Bitmap {
  // A canvas always writes 8 bits for each of the four, and doesn't interlace them.
  expect png[24..29] == [8, 6, 0, 0, 0]
  (width, height) = size_of(png)
  Bitmap { width, height, bytes: unfiltered(scanlines_of(png), 4 * width) }
}

// The width and height are in the header, so this is much quicker than reading the pixels.
pub fn size_of(png: [u8]) -> (Size, Size) { (number_at(png, 16), number_at(png, 20)) }

fn number_at(png: [u8], at: Int) -> Size { png.be32(at) else panic("the PNG is cut short") }

fn scanlines_of(png: [u8]) -> List<u8> {
  var packed = List<u8>(), at = 8
  while at < png.size {
    size = number_at(png, at)
    if png[at + 4..].starts_with("IDAT") { packed.extend(png[at + 8..at + 8 + size]) }
    at += 12 + size
  }

  gzip.decompress(packed, max_output: 1 << 26, format: :zlib) catch _ {
    panic("the PNG is damaged")
  }
}

// Each line names a way to guess a byte from its neighbors, and holds what to add to the guesses.
fn unfiltered(scanlines: [u8], stride: Size) -> List<u8> {
  var bytes = List<u8>()
  for line in scanlines.chunks(1 + stride) {
    for i, rest in line[1..] {
      at = bytes.size
      left: Int = if i >= 4 { bytes[at - 4] } else { 0 }
      above: Int = if at >= stride { bytes[at - stride] } else { 0 }
      corner: Int = if i >= 4 and at >= stride { bytes[at - stride - 4] } else { 0 }
      bytes.push(u8.wrap(guess(line[0], left, above, corner) + rest))
    }
  }

  bytes
}

table guess(filter: u8, left: Int, above: Int, corner: Int) -> Int {
  0 | _ | _ | _ => 0
  1 | _ | _ | _ => left
  2 | _ | _ | _ => above
  3 | _ | _ | _ => (left + above) / 2
  _ | _ | _ | _ => paeth(left, above, corner)
}

fn paeth(left: Int, above: Int, corner: Int) -> Int {
  [left, above, corner].min_by(byte => (left + above - corner - byte).abs()) else left
}
