import random
import ./crack { Crack }
import ./samples { band, crater_at, crowded_patch, equator_crack, north_by }
import ./sphere { Chart, random_point }
import ./spots { burier_of }
import ./strata { follow, maker_of }
import ./survey { has_remnant }

fn wiper_of_first(events: [Event]) -> Size? { Fate(events, 0).wiper_among(events) }

test "the crater that takes the last of a scar wipes it out, and not one before or after" {
  scar = crater_at(north_by(0.0), radius: 0.05)
  (north, south) = (crater_at(north_by(0.07)), crater_at(north_by(-0.07)))
  expect wiper_of_first([scar, north]) is none
  expect wiper_of_first([scar, north, south, crater_at(north_by(0.0))]) == 2
}

test "a ring that's only 15 meters thick is still left" {
  scar = crater_at(north_by(0.0))
  expect wiper_of_first([scar, crater_at(north_by(0.0), radius: 0.09999)]) is none
  expect wiper_of_first([scar, crater_at(north_by(0.0), radius: 0.10001)]) == 1
}

test "an island of 5 km is still left, though the scar's middle and rim have gone" {
  island = north_by(0.02)
  ring = Chart.upright(island).circle(0.1019, 6).map(center => crater_at(center))
  events = [crater_at(north_by(0.0), radius: 0.05)] + ring
  expect wiper_of_first(events) is none
  expect wiper_of_first(events + [crater_at(island, radius: 3.5 / 1500.0)]) == 7
}

test "a piece that's moated by three bands is still left, though no rim touches it" {
  var events: List<Event> = [crater_at(north_by(0.0), radius: 0.05)]
  var piece = north_by(0.02)
  for side in 0..3 {
    center = Chart.upright(piece).circle(0.003, 3)[side]
    x_axis = piece.cross(center).normalize_or_zero()
    chart = Chart { center, x_axis, y_axis: center.cross(x_axis) }
    moat = Event { age: 1, feature: :crack(Crack { ..equator_crack(0.03), chart }) }
    piece = follow([moat], piece)
    events.push(moat)
  }

  events.append(Chart.upright(piece).circle(0.12, 12).map(center => crater_at(center)))
  expect wiper_of_first(events) is none
  expect wiper_of_first(events + [crater_at(piece, radius: 0.01)]) == 16
}

test "a band is left while its tips are" {
  expect wiper_of_first([band(), crater_at(north_by(0.0), radius: 0.48)]) is none
  expect wiper_of_first([band(), crater_at(north_by(0.0), radius: 0.49)]) == 1
}

test "a growing crater wipes a scar out only when it reaches the far side" {
  (scar, cover) = (crater_at(north_by(0.03), radius: 0.02), crater_at(north_by(0.0)))
  fate = Fate([scar, cover], 0)
  expect fate.wiper_among([Event { ..scar, growth: 0.001 }]) is none
  expect fate.wiper_among([scar, Event { ..cover, growth: 0.49 }]) is none
  expect fate.wiper_among([scar, Event { ..cover, growth: 0.51 }]) == 1
}

// Some of the scar must be there until it's called wiped out, and none after that.
fn expect_true_wiper(events: [Event], index: Size) {
  fate = Fate(events, index)
  wiper = fate.wiper_among(events)
  expect maker_of(events[..(wiper else events.size)], fate.last_relic.place) == index
  if wiper is some(crater) { expect not has_remnant(events[..=crater], index) }
}

test "every story of the opening moon says truly whether its scar is left" {
  set_time_limit(120s)
  events = History.grow(Recipe {}).events
  for index in 0..events.size { expect_true_wiper(events, index) }
}

test "a scar that's bombarded until it's called wiped out has no remnant" (recipe: Recipe) {
  set_time_limit(120s)
  var events = crowded_patch(recipe)
  if events.is_empty() { return }
  var rng = random.new(recipe.seed)
  loop {
    expect_true_wiper(events, 0)
    fate = Fate(events, 0)
    if fate.wiper_among(events) is not none { return }
    radius = 0.04 + 0.13 * rng.float()
    center = (fate.last_relic.place + random_point(edit rng) * radius).normalize_or_zero()
    events.push(crater_at(center, radius))
  }
}

test "21 scars of the opening moon have lost their spot, and still have ground left" {
  set_time_limit(120s)
  events = History.grow(Recipe {}).events
  buried = List.filled_by(events.size, i => i).filter(index => burier_of(events, index) is not none)
  expect buried.count(index => Fate(events, index).wiper_among(events) is none) == 21
}
