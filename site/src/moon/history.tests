import ./recipe { Drift, Forces, Preset, Seed }
import ./samples { changed_from, steady }

fn cracks_of(recipe: Recipe) -> List<Event> {
  History.grow(recipe).events.filter(event => event.feature is :crack(_))
}

fn craters_of(recipe: Recipe) -> List<Event> {
  History.grow(recipe).events.filter(event => event.feature is :crater(_))
}

test "a recipe always grows the same history, and another seed grows another" {
  expect History.grow(Recipe {}).events == History.grow(Recipe {}).events
  expect History.grow(Recipe { seed: 1 }).events != History.grow(Recipe { seed: 2 }).events
}

test "each age has as many impacts as were asked for" (recipe: Recipe) {
  craters = craters_of(recipe)
  for age in 1..=last_age {
    expect craters.count(event => event.age == age) == recipe.ages[age - 1].impacts
  }

  expect craters.size == recipe.ages.sum(forces => forces.impacts)
}

test "a tide no stronger than the ice cracks nothing, and a stronger one cracks more" {
  expect cracks_of(steady(strain: 40, drift: 40)).is_empty()
  expect 0 < cracks_of(steady(strain: 45)).size < cracks_of(steady(strain: 80)).size
}

test "the rate of impacts leaves the cracks alone, and the tide leaves the craters alone" {
  expect cracks_of(steady(impacts: 0)) == cracks_of(steady(impacts: 12))
  calm = craters_of(steady(strain: 0))
  expect craters_of(steady(strain: 90)).all(crater => calm.has(crater))
}

fn crack_of(event: Event) -> Crack {
  :crack(crack) = event.feature else panic("that's a crater")
  crack
}

// How far, in km, a crack has slid two specks that faced each other across its middle. It's
// positive if the far bank went to the right.
fn slide_km(event: Event) -> F64 {
  crack = crack_of(event)
  x = crack.course.first_x + crack.course.span() / 2.0
  y = crack.course.y_at(x)
  (near, far) = (crack.chart.lift(x, y - 1e-9), crack.chart.lift(x, y + 1e-9))
  right = (far - near).cross(near).normalize_or_zero()
  (crack.carry(far, 1.0) - crack.carry(near, 1.0)).dot(right) * 1500.0
}

fn mean_slide_km(seed: Seed, drift: Drift) -> F64 {
  cracks = cracks_of(steady(seed, drift: drift))
  var total = 0.0
  for crack in cracks { total += slide_km(crack).abs() }
  total / F64(cracks.size)
}

// Each crack draws its own slide, so a moon's mean varies: from 0.6 to 1.1 over 1,500 seeds.
test "banks slide by about 0.8 km for each degree of drift" (seed: Seed) {
  set_time_limit(120s)
  expect mean_slide_km(seed, 0) < 1e-4
  for drift in [4, 16, 40] { expect 0.45 < mean_slide_km(seed, drift) / F64(drift) < 1.3 }
}

test "banks slide to the right in the north, and to the left in the south" (recipe: Recipe) {
  for crack in cracks_of(recipe) {
    expect slide_km(crack) * (1.0).copysign(crack.origin().z) > -0.001  // A meter is for rounding.
  }
}

test "a crack's banks slide by its own age's drift" {
  cracks = cracks_of(changed_from(Recipe {}, 13, Forces { drift: 0 }))
  expect cracks.size == 194
  for crack in cracks { expect (crack_of(crack).slip == 0.0) == (crack.age >= 13) }
}

// How many degrees a crack's line is from square to its age's stretch, on average.
fn mean_skew(event: Event, recipe: Recipe) -> F64 {
  (line, tide) = (crack_of(event).line(), Tide.during(recipe, event.age))
  var total = 0.0
  for i in 1..line.size {
    heading = (line[i] - line[i - 1]).normalize_or_zero()
    total += heading.dot(tide.stretch_at(line[i]).direction).abs().asin().to_degrees()
  }

  total / F64(line.size - 1)
}

test "a crack runs across the stretch from tip to tip, give or take its arcs" {
  recipe = Recipe { seed: each(0..10), ages: [Preset.all[each(0..4)].forces(); 24] }
  skews = cracks_of(recipe).map(crack => mean_skew(crack, recipe)).sorted()
  expect skews[skews.size / 2] < 6.0 and skews[skews.size - 1] < 25.0
}

test "most cracks run on into ice that's far too slack for one to begin in" {
  cracks = cracks_of(Recipe {})
  far_runners = cracks.count(crack => {
    tide = Tide.during(Recipe {}, crack.age)
    crack_of(crack).line().any(point => tide.stretch_at(point).amount < 30.0)
  })

  expect far_runners > cracks.size / 2
}

fn is_beside(place: Vector, crack: Event) -> Bool {
  Crack { chart, course, .. } = crack_of(crack)
  (x, y) = chart.flatten(place)
  course.spans(x) and (y - course.y_at(x)).abs() < 0.1
}

test "a crack relieves the ice beside it for the rest of its age, and no longer" {
  cracks = cracks_of(steady(seed: each(0..10), strain: 100))
  var waits = List<Int>()
  for i, later in cracks {
    for earlier in cracks[..i] {
      if is_beside(later.origin(), earlier) { waits.push(later.age - earlier.age) }
    }
  }

  expect waits.min() == 1
}

test "each of an age's 22 weak spots cracks, unless it's slack or relieved" (recipe: Recipe) {
  cracks = cracks_of(recipe)
  for age in 1..=24 {
    (tide, opened) = (Tide.during(recipe, age), cracks.filter(crack => crack.age == age))
    var count = 0
    for spot in 1..=22 {
      var rng = random.stream(recipe.seed, 1000 * spot + age)
      place = random_point(edit rng)
      if tide.stretch_at(place).amount <= 40.0 { continue }
      if opened[..count].any(crack => is_beside(place, crack)) { continue }
      expect opened.get(count)?.origin() == place
      count += 1
    }

    expect count == opened.size
  }
}

test "within an age, a crater can come before a crack or after one" {
  events = History.grow(Recipe {}).events
  var pairs = Set<(Bool, Bool)>()
  for i in 1..events.size {
    if events[i - 1].age == events[i].age {
      pairs.add((events[i - 1].feature is :crack(_), events[i].feature is :crack(_)))
    }
  }

  expect pairs.size == 4
}
