import random
import ./crack { Crack }
import ./samples { band, crater_at, crowded_patch, equator_crack, north_by }
import ./sphere { Chart, point_at, random_point }
import ./strata { follow }
import ./survey { has_remnant }
import ./timeline { Tick, events_at }

test "a band crosses an older crater on its line, but not a younger one, or one beside it" {
  expect crossers_of([crater_at(north_by(0.0)), band()], 0) == [1]
  expect crossers_of([band(), crater_at(north_by(0.0))], 1).is_empty()
  expect crossers_of([crater_at(north_by(0.15)), band()], 0).is_empty()
}

test "a cut of 5 km is found, wherever it is on the line" {
  center = point_at(0.0, F64(each(-279..=279)) / 10.0)
  expect crossers_of([crater_at(center, radius: 2.5 / 1500.0), band()], 0) == [1]
}

test "a crack's line is tried from tip to tip, at points under 5 km apart" (recipe: Recipe) {
  for event in crowded_patch(recipe) {
    :crack(crack) = event.feature else continue
    (points, corners) = (crack.line_by(cut_spacing), crack.line())
    expect distance(points[0], corners[0]) < 1e-9
    expect distance(points[points.size - 1], corners[corners.size - 1]) < 1e-9
    for i in 1..points.size { expect distance(points[i - 1], points[i]) * 1500.0 < 5.0 }
  }
}

test "a cut counts if it came before the ground was buried" {
  (scar, cover) = (crater_at(north_by(0.05)), crater_at(north_by(0.0)))
  expect crossers_of([scar, band(), cover], 0) == [1]
  expect crossers_of([scar, cover, band()], 0).is_empty()
}

// The slow and obvious way to find what a crack cut: walk along its line, asking whose ground each
// step is on. This gives the longest stretch, in km, of each older event that it met.
fn walk_along(events: [Event], later: Size, stride_km: F64) -> Map<Int, F64> {
  var longest = Map<Int, F64>()
  :crack(crack) = events[later].feature else return longest
  var x = crack.course.first_x, stretch = 0.0
  var last_place = crack.chart.center
  var last_maker: Int? = none
  while x <= crack.course.first_x + crack.course.span() {
    place = crack.chart.lift(x, crack.course.y_at(x))
    maker = maker_of(events[..later], place)
    stretch = if maker == last_maker { stretch + distance(place, last_place) * 1500.0 } else { 0.0 }
    if maker is some(index) { longest[index] = max(longest.get(index) else 0.0, stretch) }
    (last_place, last_maker) = (place, maker)
    x += stride_km / 1500.0
  }

  longest
}

fn expect_true_crossers(events: [Event]) {
  cuts = List.filled_by(events.size, later => walk_along(events, later, 0.25))
  for index in 0..events.size {
    named = crossers_of(events, index)
    expect named == List.filled_by(events.size, i => i).filter(later => named.has(later))
    for later, cut in cuts {
      if named.has(later) {
        // A story may name a nick that only a finer walk finds.
        expect cut.has(index) or [0.02, 0.001].any(km => walk_along(events, later, km).has(index))
      } else {
        expect (cut.get(index) else 0.0) < 5.0
      }
    }
  }
}

test "a story names only cracks that cut its ground, and all that cut 5 km" (recipe: Recipe) {
  set_time_limit(120s)
  expect_true_crossers(crowded_patch(recipe))
}

test "every story of the opening moon names the cracks that cut its ground" {
  set_time_limit(120s)
  expect_true_crossers(History.grow(Recipe {}).events)
}

fn random_place_on_outline(event: Event, edit rng: random.Rng) -> Vector {
  match event.feature {
    :crack(crack) => {
      x = crack.course.first_x + crack.course.span() * rng.float()
      side = if rng.chance(0.5) { 1e-12 } else { -1e-12 }
      crack.carry(crack.chart.lift(x, crack.course.y_at(x) + side), 1.0)
    }
    :crater(crater) => {
      heading = crater.center.cross(random_point(edit rng)).normalize_or_zero()
      angle = 2.0 * (crater.radius / 2.0).asin()
      crater.center * angle.cos() + heading * angle.sin()
    }
  }
}

// The claims about a scar's edges take these points as given.
test "an outline is tried every kilometer, all round, and on the right side" (recipe: Recipe) {
  set_time_limit(120s)
  var rng = random.new(recipe.seed)
  for event in crowded_patch(recipe) {
    (inside, outside) = (outline_of(event, margin: -hair), outline_of(event, margin: hair))
    expect outside.all(point => maker_of([event], point) is none)

    // Each bank has two tips, where a crack has no width.
    expect inside.count(point => maker_of([event], point) is none) <= 4
    for _ in 0..4 {
      place = random_place_on_outline(event, edit rng)
      expect inside.any(point => distance(point, place) * 1500.0 < 0.6)
      expect outside.any(point => distance(point, place) * 1500.0 < 0.6)
    }
  }
}

fn wiper_of_first(events: [Event]) -> Size? { Fate(events, 0).wiper_among(events) }

test "the crater that takes the last of a scar wipes it out, and not one before or after" {
  scar = crater_at(north_by(0.0), radius: 0.05)
  (north, south) = (crater_at(north_by(0.07)), crater_at(north_by(-0.07)))
  expect wiper_of_first([scar, north]) is none
  expect wiper_of_first([scar, north, south, crater_at(north_by(0.0))]) == 2
}

test "a ring that's only 15 meters thick is still left" {
  scar = crater_at(north_by(0.0))
  expect wiper_of_first([scar, crater_at(north_by(0.0), radius: 0.09999)]) is none
  expect wiper_of_first([scar, crater_at(north_by(0.0), radius: 0.10001)]) == 1
}

test "an island of 5 km is still left, though the scar's middle and rim have gone" {
  island = north_by(0.02)
  ring = Chart.upright(island).circle(0.1019, 6).map(center => crater_at(center))
  events = [crater_at(north_by(0.0), radius: 0.05)] + ring
  expect wiper_of_first(events) is none
  expect wiper_of_first(events + [crater_at(island, radius: 3.5 / 1500.0)]) == 7
}

test "a piece that's moated by three bands is still left, though no rim touches it" {
  var events: List<Event> = [crater_at(north_by(0.0), radius: 0.05)]
  var piece = north_by(0.02)
  for side in 0..3 {
    center = Chart.upright(piece).circle(0.003, 3)[side]
    x_axis = piece.cross(center).normalize_or_zero()
    chart = Chart { center, x_axis, y_axis: center.cross(x_axis) }
    moat = Event { age: 1, feature: :crack(Crack { ..equator_crack(0.03), chart }) }
    piece = follow([moat], piece)
    events.push(moat)
  }

  events.append(Chart.upright(piece).circle(0.12, 12).map(center => crater_at(center)))
  expect wiper_of_first(events) is none
  expect wiper_of_first(events + [crater_at(piece, radius: 0.01)]) == 16
}

test "a band is left while its tips are" {
  expect wiper_of_first([band(), crater_at(north_by(0.0), radius: 0.48)]) is none
  expect wiper_of_first([band(), crater_at(north_by(0.0), radius: 0.49)]) == 1
}

test "a growing crater wipes a scar out only when it reaches the far side" {
  (scar, cover) = (crater_at(north_by(0.03), radius: 0.02), crater_at(north_by(0.0)))
  fate = Fate([scar, cover], 0)
  expect fate.wiper_among([Event { ..scar, growth: 0.001 }]) is none
  expect fate.wiper_among([scar, Event { ..cover, growth: 0.49 }]) is none
  expect fate.wiper_among([scar, Event { ..cover, growth: 0.51 }]) == 1
}

// Some of the scar must be there until it's called wiped out, and none after that.
fn expect_true_wiper(events: [Event], index: Size) {
  fate = Fate(events, index)
  wiper = fate.wiper_among(events)
  expect maker_of(events[..(wiper else events.size)], fate.last_relic.place) == index
  if wiper is some(crater) { expect not has_remnant(events[..=crater], index) }
}

test "every story of the opening moon says truly whether its scar is left" {
  set_time_limit(120s)
  events = History.grow(Recipe {}).events
  for index in 0..events.size { expect_true_wiper(events, index) }
}

test "a scar that's bombarded until it's called wiped out has no remnant" (recipe: Recipe) {
  set_time_limit(120s)
  var events = crowded_patch(recipe)
  if events.is_empty() { return }
  var rng = random.new(recipe.seed)
  loop {
    expect_true_wiper(events, 0)
    fate = Fate(events, 0)
    if fate.wiper_among(events) is not none { return }
    radius = 0.04 + 0.13 * rng.float()
    center = (fate.last_relic.place + random_point(edit rng) * radius).normalize_or_zero()
    events.push(crater_at(center, radius))
  }
}

test "a spot is buried by the first younger crater that covers it, and not by ejecta" {
  (scar, cover) = (crater_at(north_by(0.0)), crater_at(north_by(0.09)))
  expect burier_of([scar], 0) is none and burier_of([cover, scar], 1) is none
  expect burier_of([scar, crater_at(north_by(0.101))], 0) is none
  expect burier_of([scar, crater_at(north_by(0.101)), cover, scar], 0) == 2
}

test "a spot is buried where a band has carried it to, and not where it began" {
  scar = crater_at(north_by(0.0001))
  expect burier_of([scar, band(), crater_at(north_by(0.0), radius: 0.02)], 0) is none
  expect burier_of([scar, band(), crater_at(north_by(0.03), radius: 0.02)], 0) == 2
}

test "a growing crater buries a spot from the moment that it reaches it" {
  (scar, cover) = (crater_at(north_by(0.03)), crater_at(north_by(0.0)))
  expect burier_of([scar, Event { ..cover, growth: 0.29 }], 0) is none
  expect burier_of([scar, Event { ..cover, growth: 0.31 }], 0) == 1
}

// Whose ground is where a scar's spot would be, after these events.
fn maker_at_spot(events: [Event], index: Size) -> Int? {
  maker_of(events, follow(events[index + 1..], events[index].origin()))
}

test "the crater that's named is the one that took the spot from its scar" (
  recipe: Recipe,
  tick: Tick,
) {
  set_time_limit(120s)
  shown = events_at(History.grow(recipe), tick)
  for index in 0..shown.size {
    burier = burier_of(shown, index)
    expect maker_at_spot(shown[..(burier else shown.size)], index) == index
    if burier is some(crater) { expect maker_at_spot(shown[..=crater], index) == crater }
  }
}

test "21 scars of the opening moon have lost their spot, and still have ground left" {
  set_time_limit(120s)
  events = History.grow(Recipe {}).events
  buried = List.filled_by(events.size, i => i).filter(index => burier_of(events, index) is not none)
  expect buried.count(index => Fate(events, index).wiper_among(events) is none) == 21
}
