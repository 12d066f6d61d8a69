// Where the craters' names go on a flat map. They're laid out before it's rolled, so that rolling
// it never changes which of them fit.
import ../moon/landmarks { Landmark }
import ./projection { FlatMap }

// These are parts of the type's size. A name's plot has room for its dark outline.
const gap_from_dot = 0.3
const plot_height = 1.25
pub const outline_width = 0.14
pub const dot_radius = 0.17

// How many of a map's columns go once round the moon.
type Columns = Size where it >= 1

// Some whole pixels of a map. Any that are past one side of it come round to the other.
pub data Plot { left: Int, top: Int, width: Size, height: Size }

// The dot is at `x` and `y`, and the name fills `plot`. `index` is the crater's event.
pub data Label { index: Size, name: Text, x: F64, y: F64, plot: Plot }

// The labels of one picture. The map and the type's size are in that picture's own pixels.
pub data Labeling { labels: List<Label>, map: FlatMap, type_size: F64 }

// `width_of` measures a name in type of that size.
pub fn lay_out(
  landmarks: [Landmark],
  map: FlatMap,
  type_size: F64,
  width_of: fn(Str) -> F64,
) -> List<Label> {
  // No pixel is in two names' plots, even where one comes round from the other side.
  claim are_apart(result, around: map.width - 1)

  // Each name stays with its own crater's spot.
  claim every label in result {
    any mark in landmarks {
      (label.index, label.name) == (mark.index, mark.name)
        and identical((label.x, label.y), FlatMap { ..map, center: 0.0 }.position_of(mark.spot))
    }
  }

  unrolled = FlatMap { ..map, center: 0.0 }
  wanted = landmarks.map(mark => label_for(mark, unrolled, type_size, width_of(mark.name)))
  those_that_fit(wanted, around: map.width - 1)
}

// How far right to move the labels once the map is rolled. They're drawn at each of these shifts,
// so that a name which runs off one side comes on at the other, as the ground does.
pub fn shifts_on(map: FlatMap) -> List<F64> {
  [-360.0, 0.0, 360.0].map(turn => F64(map.width - 1) * (turn - map.center) / 360.0)
}

// The crater whose dot, with its outline, reaches into a pixel. Later dots lie over earlier ones.
pub fn Labeling.dot_on(self, column: Int, row: Int) -> Size? {
  @labels.last_where(label => {
    shifts_on(@map).any(shift => {
      gap_to(column, label.x + shift).hypot(gap_to(row, label.y))
        < (dot_radius + outline_width) * @type_size
    })
  })?.index
}

// How far a position is from a column or a row of pixels.
fn gap_to(line: Int, position: F64) -> F64 {
  (position - position.clamp(F64(line), F64(line) + 1.0)).abs()
}

fn label_for(landmark: Landmark, map: FlatMap, type_size: F64, name_width: F64) -> Label {
  (x, y) = map.position_of(landmark.spot)
  half_width = pixels((name_width / 2.0 + outline_width * type_size).ceil())
  height = pixels((plot_height * type_size).ceil())
  below = pixels(y + gap_from_dot * type_size)
  above = pixels(y - gap_from_dot * type_size) - height
  top = if below + height <= map.height { below } else { above }
  plot = Plot { left: pixels(x) - half_width, top, width: 2 * half_width, height }
  Label { index: landmark.index, name: landmark.name, x, y, plot }
}

fn pixels(length: F64) -> Int {
  length.round().to_int() else panic("a length isn't a number")
}

spec fn Plot.covers(self, column: Int, row: Int, around: Columns) -> Bool {
  @top <= row < @top + @height and (column - @left).floor_mod(around) < @width
}

spec fn Plot.is_clear_of(self, other: Plot, around: Columns) -> Bool {
  every column: Int {
    every row: Int {
      not (@covers(column, row, around) and other.covers(column, row, around))
    }
  }
}

// Each label in turn is kept, unless it overlaps one that was kept before it.
spec fn kept(wanted: [Label], around: Columns) -> [Label] {
  last = wanted.last() else return []
  earlier = kept(wanted[..wanted.size - 1], around)
  if earlier.any(other => other.plot.overlaps(last.plot, around)) {
    earlier
  } else {
    earlier + [last]
  }
}

spec fn are_apart(labels: [Label], around: Columns) -> Bool {
  every later in 0..labels.size {
    every earlier in 0..later { labels[earlier].plot.is_clear_of(labels[later].plot, around) }
  }
}

fn those_that_fit(wanted: [Label], around: Columns) -> List<Label> {
  claim are_apart(result, around)
  claim identical(result[..], kept(wanted, around))
  claim every label in result {
    any given in wanted { identical(given, label) }
  }

  var placed = List<Label>()
  for label in wanted {
    if not placed.any(other => other.plot.overlaps(label.plot, around)) { placed.push(label) }
  }

  placed
}

fn Plot.overlaps(self, other: Plot, around: Columns) -> Bool {
  claim result or @is_clear_of(other, around)

  // If two plots share a column, one of them starts inside the other.
  prove every column: Int {
    is_step_between(column - @left, column - other.left, around)
      and is_step_between(column - other.left, column - @left, around)
  } by {
    steps_add_up(column - @left, column - other.left, around)
  }

  @top < other.top + other.height
    and other.top < @top + @height
    and ((other.left - @left).floor_mod(around) < @width
      or (@left - other.left).floor_mod(around) < other.width)
}

// Two distances round the moon differ by as much as their remainders do, where that's not negative.
spec fn is_step_between(far: Int, near: Int, around: Columns) -> Bool {
  step = far.floor_mod(around) - near.floor_mod(around)
  step < 0 or (far - near).floor_mod(around) == step
}

proof fn steps_add_up(far: Int, near: Int, around: Columns) {
  claim is_step_between(far, near, around)
}
