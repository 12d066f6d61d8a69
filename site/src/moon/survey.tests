// The slow and obvious way to find what's left of a scar: mark its ground all over when it's new,
// and look at where each mark has gone.
import math { pi }
import ./history { Event }
import ./sphere { Chart, Vector }
import ./strata { follow, maker_of }

const km = 1.0 / 1500.0

// Whether a piece of the scar that's 5 km across, in any direction, is left after these events.
pub fn has_remnant(events: [Event], index: Size) -> Bool {
  marks_over(events[index]).any(mark => {
    place = follow(events[index + 1..], mark)
    maker_of(events, place) == index and is_5_km_across(events, index, Chart.upright(place))
  })
}

// They're a kilometer apart, and some miss the scar.
fn marks_over(scar: Event) -> List<Vector> {
  var marks = List<Vector>()
  match scar.feature {
    :crater(crater) => {
      (chart, steps) = (Chart.upright(crater.center), steps_from(-crater.radius, crater.radius))
      for x in steps { marks.append(steps.map(y => chart.lift(x, y))) }
    }
    :crack(crack) => {
      offsets = steps_from(-crack.half_width, crack.half_width)
      for x in steps_from(crack.course.first_x, crack.course.first_x + crack.course.span()) {
        marks.append(offsets.map(offset => crack.chart.lift(x, crack.course.y_at(x) + offset)))
      }
    }
  }

  marks
}

fn steps_from(low: F64, high: F64) -> List<F64> {
  List.filled_by(((high - low) / km).to_int_clamped(0) + 2, i => low + F64(i) * km)
}

fn is_5_km_across(events: [Event], index: Size, chart: Chart) -> Bool {
  for turn in 0..36 {
    angle = pi * F64(turn) / 36.0
    line = List
      .filled_by(11, i => F64(i - 5) * 0.5 * km)
      .map(along => chart.lift(along * angle.cos(), along * angle.sin()))
    if line.all(place => maker_of(events, place) == index) { return true }
  }

  false
}
