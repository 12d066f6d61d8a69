// Where the craters' names go on a flat map. They're laid out before it's rolled, so that rolling
// it never changes which of them fit.
import ../moon/landmarks { Landmark }
import ./projection { FlatMap }

// These are parts of the type's size. A name's plot has room for its dark outline.
const gap_from_dot = 0.3
const plot_height = 1.25
pub const outline_width = 0.14

// Some whole pixels of a map. Any that are past one side of it come round to the other.
pub data Plot { left: Int, top: Int, width: Size, height: Size }

// The dot is at `x` and `y`, and the name fills `plot`.
pub data Label { name: Text, x: F64, y: F64, plot: Plot }

// `width_of` measures a name in type of that size.
pub fn lay_out(
  landmarks: [Landmark],
  map: FlatMap,
  type_size: F64,
  width_of: fn(Str) -> F64,
) -> List<Label> {
  unrolled = FlatMap { ..map, center: 0.0 }
  wanted = landmarks.map(mark => label_for(mark, unrolled, type_size, width_of(mark.name)))
  those_that_fit(wanted, around: map.width - 1)
}

// How far right to move the labels once the map is rolled. They're drawn at each of these shifts,
// so that a name which runs off one side comes on at the other, as the ground does.
pub fn shifts_on(map: FlatMap) -> List<F64> {
  [-360.0, 0.0, 360.0].map(turn => F64(map.width - 1) * (turn - map.center) / 360.0)
}

fn label_for(landmark: Landmark, map: FlatMap, type_size: F64, name_width: F64) -> Label {
  (x, y) = map.position_of(landmark.spot)
  half_width = pixels((name_width / 2.0 + outline_width * type_size).ceil())
  height = pixels((plot_height * type_size).ceil())
  below = pixels(y + gap_from_dot * type_size)
  above = pixels(y - gap_from_dot * type_size) - height
  top = if below + height <= map.height { below } else { above }
  plot = Plot { left: pixels(x) - half_width, top, width: 2 * half_width, height }
  Label { name: landmark.name, x, y, plot }
}

fn pixels(length: F64) -> Int {
  length.round().to_int() else panic("a length isn't a number")
}

// `around` is how many columns go once round the moon.
fn those_that_fit(wanted: [Label], around: Size) -> List<Label> {
  var placed = List<Label>()
  for label in wanted {
    if not placed.any(other => other.plot.overlaps(label.plot, around)) { placed.push(label) }
  }

  placed
}

fn Plot.overlaps(self, other: Plot, around: Size) -> Bool {
  @top < other.top + other.height
    and other.top < @top + @height
    and ((other.left - @left).floor_mod(around) < @width
      or (@left - other.left).floor_mod(around) < other.width)
}
