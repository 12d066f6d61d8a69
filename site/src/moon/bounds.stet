// Limits on a number, which go through the same sums as the number does. Rounding never changes
// which of two results is the greater, so they hold exactly, with no margin for error.
import ./sphere { Chart, Vector }

pub data Bounds { low: F64, high: F64 }

// A NaN is neither below a limit nor above one, so a sum that goes wrong rules nothing out.
pub spec fn Bounds.hold(self, number: F64) -> Bool { not (number < @low or number > @high) }

pub fn Bounds.joined(self, other: Bounds) -> Bounds {
  claim every a: F64 {
    if @hold(a) or other.hold(a) { result.hold(a) }
  }

  Bounds { low: min(@low, other.low), high: max(@high, other.high) }
}

fn Bounds.including(self, number: F64) -> Bounds {
  claim result.hold(number) and every a: F64 {
    if @hold(a) { result.hold(a) }
  }

  Bounds {
    low: if number < @low { number } else { @low },
    high: if number > @high { number } else { @high },
  }
}

pub fn Bounds.added_to(self, number: F64) -> Bounds {
  claim every a: F64 {
    if @hold(a) { result.hold(number + a) }
  }

  Bounds { low: number + @low, high: number + @high }
}

fn Bounds.plus(self, other: Bounds) -> Bounds {
  claim every a: F64 {
    every b: F64 {
      if @hold(a) and other.hold(b) { result.hold(a + b) }
    }
  } by {
    sum_keeps_order(@low, other.low, a, b)
    sum_keeps_order(a, b, @high, other.high)
  }

  Bounds { low: @low + other.low, high: @high + other.high }
}

proof fn sum_keeps_order(a: F64, b: F64, greater_a: F64, greater_b: F64) {
  claim if not (greater_a < a or greater_b < b) { not (greater_a + greater_b < a + b) }

  prove if not (greater_a < a) { not (greater_a + b < a + b) }
}

pub fn Bounds.minus(self, other: Bounds) -> Bounds {
  claim every a: F64 {
    every b: F64 {
      if @hold(a) and other.hold(b) { result.hold(a - b) }
    }
  } by {
    difference_keeps_order(@low, other.high, a, b)
    difference_keeps_order(a, b, @high, other.low)
  }

  Bounds { low: @low - other.high, high: @high - other.low }
}

proof fn difference_keeps_order(a: F64, b: F64, greater_a: F64, lesser_b: F64) {
  claim if not (greater_a < a or lesser_b > b) { not (greater_a - lesser_b < a - b) }

  prove if not (greater_a < a) { not (greater_a - b < a - b) }
}

pub fn Bounds.times(self, factor: F64) -> Bounds {
  claim every a: F64 {
    if @hold(a) { result.hold(a * factor) and result.hold(factor * a) }
  }

  (low, high) = if factor < 0.0 { (@high, @low) } else { (@low, @high) }
  Bounds { low: low * factor, high: high * factor }
}

fn Bounds.scaled(self, scales: Bounds) -> Bounds {
  claim every a: F64 {
    every scale: F64 {
      if @hold(a) and scales.hold(scale) and not (scale < 0.0) { result.hold(a * scale) }
    }
  } by {
    product_keeps_order(@low, a, scale, scales)
    product_keeps_order(a, @high, scale, scales)
  }

  Bounds { low: scales.times(@low).low, high: scales.times(@high).high }
}

proof fn product_keeps_order(a: F64, greater: F64, scale: F64, scales: Bounds) {
  claim if not (greater < a or scale < 0.0) and scales.hold(scale) {
    not (greater * scale < scales.times(a).low or a * scale > scales.times(greater).high)
  }

  if greater < a or scale < 0.0 or not scales.hold(scale) { return }
  prove not (greater * scale < a * scale)
  prove identical(scale * a, a * scale) and identical(scale * greater, greater * scale)
  prove scales.times(a).hold(scale * a) and scales.times(greater).hold(scale * greater)
  prove if (a * scale).is_nan() { not (greater * scale < scales.times(a).low) }
  prove if (greater * scale).is_nan() { not (a * scale > scales.times(greater).high) }
}

// A box in space.
pub data Block { x: Bounds, y: Bounds, z: Bounds }

pub spec fn Block.holds(self, point: Vector) -> Bool {
  @x.hold(point.x) and @y.hold(point.y) and @z.hold(point.z)
}

pub fn Block.round(points: [Vector]) -> Block {
  claim every point in points { result.holds(point) }

  empty = Bounds { low: F64.infinity(), high: -F64.infinity() }
  var block = Block { x: empty, y: empty, z: empty }
  for point in points {
    block = Block {
      x: block.x.including(point.x),
      y: block.y.including(point.y),
      z: block.z.including(point.z),
    }
  }

  block
}

fn Block.dot(self, axis: Vector) -> Bounds {
  claim every point: Vector {
    if @holds(point) { result.hold(point.dot(axis)) }
  }

  @x.times(axis.x).plus(@y.times(axis.y)).plus(@z.times(axis.z))
}

// Limits on where a chart puts the block's points. There are none at the very back of the chart.
pub fn Block.flatten(self, chart: Chart) -> (Bounds, Bounds)? {
  claim if result is some((xs, ys)) {
    every point: Vector {
      if @holds(point) {
        xs.hold(chart.flatten(point).0) and ys.hold(chart.flatten(point).1)
      }
    }
  }

  nearness = @dot(chart.center).added_to(1.0)
  if not (nearness.low > 0.0) { return none }
  scales = scales_at(nearness)

  (@dot(chart.x_axis).scaled(scales), @dot(chart.y_axis).scaled(scales))
}

fn scales_at(nearness: Bounds) -> Bounds {
  proved require nearness.low > 0.0
  claim every a: F64 {
    if nearness.hold(a) { result.hold(2.0 / a) and not (2.0 / a < 0.0) }
  }

  Bounds { low: 2.0 / nearness.high, high: 2.0 / nearness.low }
}
