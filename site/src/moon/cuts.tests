import ./history { History }
import ./recipe { Recipe }
import ./samples { band, crater_at, crowded_patch, north_by }
import ./sphere { distance, point_at }
import ./strata { maker_of }

test "a band crosses an older crater on its line, but not a younger one, or one beside it" {
  expect crossers_of([crater_at(north_by(0.0)), band()], 0) == [1]
  expect crossers_of([band(), crater_at(north_by(0.0))], 1).is_empty()
  expect crossers_of([crater_at(north_by(0.15)), band()], 0).is_empty()
}

test "a cut of 5 km is found, wherever it is on the line" {
  center = point_at(0.0, F64(each(-279..=279)) / 10.0)
  expect crossers_of([crater_at(center, radius: 2.5 / 1500.0), band()], 0) == [1]
}

test "a crack's line is tried from tip to tip, at points under 5 km apart" (recipe: Recipe) {
  for event in crowded_patch(recipe) {
    :crack(crack) = event.feature else continue
    (points, corners) = (crack.line_by(cut_spacing), crack.line())
    expect distance(points[0], corners[0]) < 1e-9
    expect distance(points[points.size - 1], corners[corners.size - 1]) < 1e-9
    for i in 1..points.size { expect distance(points[i - 1], points[i]) * 1500.0 < 5.0 }
  }
}

test "a cut counts if it came before the ground was buried" {
  (scar, cover) = (crater_at(north_by(0.05)), crater_at(north_by(0.0)))
  expect crossers_of([scar, band(), cover], 0) == [1]
  expect crossers_of([scar, cover, band()], 0).is_empty()
}

// The slow and obvious way to find what a crack cut: walk along its line, asking whose ground each
// step is on. This gives the longest stretch, in km, of each older event that it met.
fn walk_along(events: [Event], later: Size, stride_km: F64) -> Map<Int, F64> {
  var longest = Map<Int, F64>()
  :crack(crack) = events[later].feature else return longest
  var x = crack.course.first_x, stretch = 0.0
  var last_place = crack.chart.center
  var last_maker: Int? = none
  while x <= crack.course.first_x + crack.course.span() {
    place = crack.chart.lift(x, crack.course.y_at(x))
    maker = maker_of(events[..later], place)
    stretch = if maker == last_maker { stretch + distance(place, last_place) * 1500.0 } else { 0.0 }
    if maker is some(index) { longest[index] = max(longest.get(index) else 0.0, stretch) }
    (last_place, last_maker) = (place, maker)
    x += stride_km / 1500.0
  }

  longest
}

fn expect_true_crossers(events: [Event]) {
  cuts = List.filled_by(events.size, later => walk_along(events, later, 0.25))
  for index in 0..events.size {
    named = crossers_of(events, index)
    expect named == List.filled_by(events.size, i => i).filter(later => named.has(later))
    for later, cut in cuts {
      if named.has(later) {
        // A story may name a nick that only a finer walk finds.
        expect cut.has(index) or [0.02, 0.001].any(km => walk_along(events, later, km).has(index))
      } else {
        expect (cut.get(index) else 0.0) < 5.0
      }
    }
  }
}

test "a story names only cracks that cut its ground, and all that cut 5 km" (recipe: Recipe) {
  set_time_limit(120s)
  expect_true_crossers(crowded_patch(recipe))
}

test "every story of the opening moon names the cracks that cut its ground" {
  set_time_limit(120s)
  expect_true_crossers(History.grow(Recipe {}).events)
}
