// All that happens to a moon, in the one order that it happens.
import random
import ./crack { Crack }
import ./crater { Crater }
import ./recipe { Age, Drift, Impacts, Recipe, Seed, last_age, most_impacts }
import ./sphere { Vector, random_point }
import ./tide { Tide, ice_strength, same_past_same_tide, strain_stays_within_recipe }

// This many weak spots are tried by the tide in each age.
const flaws_per_age = 22

// That many cracks, and as many craters as a recipe can ask for.
const most_events_per_age = flaws_per_age + most_impacts

// A crack relieves the ice within this distance for the rest of its age.
const relieved_distance = 0.1

pub type Feature = crack(Crack) | crater(Crater)

// `growth` is below 1 only for an event that is being shown partway through.
pub data Event { age: Age, feature: Feature, growth: F64 = 1.0 }

// Where the crack began, or the impact landed.
pub fn Event.origin(self) -> Vector {
  match @feature {
    :crack(crack) => crack.chart.center
    :crater(crater) => crater.center
  }
}

pub fn Event.is_ridge(self) -> Bool { @feature is :crack(crack) and not crack.is_band() }

spec fn obeys_tide(feature: Feature, tide: Tide) -> Bool {
  :crack(crack) = feature else return true
  stretch = tide.stretch_at(crack.chart.center)
  stretch.amount > ice_strength and identical(crack.chart.y_axis, stretch.direction)
}

// An event is known by its position in `events`, and a later one is younger.
pub type History { pub readonly recipe: Recipe, pub readonly events: List<Event> }
  claim every later in 0..@events.size {
    every earlier in 0..later { @events[earlier].age <= @events[later].age }
  }
  claim every event in @events { event.age >= 1 and event.growth == 1.0 }
  claim every i in most_events_per_age..@events.size {
    @events[i - most_events_per_age].age < @events[i].age
  }
  // Every crack began where its own age's tide exceeded the ice's strength, and opened that way.
  claim every event in @events { obeys_tide(event.feature, Tide.during(@recipe, event.age)) }

pub fn History.grow(recipe: Recipe) -> History {
  claim result.recipe == recipe
  claim identical(result.events[..], events_through(recipe, last_age))

  var history = History { recipe, events: [] }
  for age in 1..=last_age {
    invariant identical(history.events[..], events_through(recipe, age - 1))

    history.add_age(age)
  }

  history
}

fn History.add_age(edit self, age: Age) {
  proved require age >= 1 and every event in @events { event.age < age }

  // The past is never rewritten.
  claim identical(@events[..old @events.size], old @events[..])
  claim @recipe == old @recipe and every event in @events { event.age <= age }

  @events.append(events_in(@recipe, age))
}

fn events_in(recipe: Recipe, age: Age) -> List<Event> {
  (tide, forces) = (Tide.during(recipe, age), recipe.forces_in(age))
  cracks = open_cracks(tide, forces.drift, recipe.seed, age)
  mix_in_craters(cracks, forces.impacts, recipe.seed, age).map(feature => Event { age, feature })
}

spec fn events_through(recipe: Recipe, age: Age) -> [Event] {
  if age == 0 { [] } else { events_through(recipe, age - 1) + events_in(recipe, age) }
}

// Cracks and craters have random numbers of their own in each age, so that moving one slider
// doesn't reshuffle what the others made.
fn open_cracks(tide: Tide, drift: Drift, seed: Seed, age: Age) -> List<Crack> {
  claim every crack in result { obeys_tide(:crack(crack), tide) }
  claim result.size <= flaws_per_age

  var cracks = List<Crack>()
  for flaw in 0..flaws_per_age {
    var rng = random.stream(seed, 1000 * (flaw + 1) + age)
    place = random_point(edit rng)
    if cracks.any(crack => relieves(crack, place)) { continue }
    if Crack.open(tide, place, drift, edit rng) is some(crack) { cracks.push(crack) }
  }

  cracks
}

fn relieves(crack: Crack, place: Vector) -> Bool {
  crack.bank_at(place, 1.0) is some(bank) and bank.offset.abs() < relieved_distance
}

fn mix_in_craters(cracks: [Crack], impacts: Impacts, seed: Seed, age: Age) -> List<Feature> {
  claim every feature in result {
    if feature is :crack(crack) {
      any given in cracks { identical(given, crack) }
    }
  }

  claim result.size == cracks.size + impacts

  var features = cracks.map(crack => Feature.crack(crack))
  var rng = random.stream(seed, 100 + age)
  for _ in 0..impacts {
    turn = (rng.float() * F64(features.size + 1)).to_int_clamped(0, features.size)
    features.insert(turn, :crater(Crater.strike(edit rng)))
  }

  features
}

// How many events have happened by the end of an age. They're always the first so many.
pub fn History.count_through(self, age: Int) -> Size {
  claim result <= @events.size
  claim every i in 0..@events.size { (i < result) == (@events[i].age <= age) }

  @events.find_where(event => event.age > age) else @events.size
}

pub proof fn weak_tide_cracks_nothing(history: History, index: Size) {
  require index < history.events.size
  require history.recipe.forces_in(history.events[index].age).strain <= 40

  claim history.events[index].feature is :crater(_)

  event = history.events[index]
  strain_stays_within_recipe(history.recipe, event.age, event.origin())
}

// Changing the forces after an age leaves all of the events up to then as they were. They keep
// their places in the list too, and so their names.
pub proof fn later_forces_leave_the_past(one: Recipe, other: Recipe, age: Age) {
  require one.agrees_through(other, age)

  spec before = History.grow(one)
  spec after = History.grow(other)
  claim identical(
    before.events[..before.count_through(age)],
    after.events[..after.count_through(age)],
  )

  same_past_same_events(one, other, age)
  past_comes_first(one, age, last_age)
  past_comes_first(other, age, last_age)
}

proof fn same_past_same_events(one: Recipe, other: Recipe, age: Age) {
  require one.agrees_through(other, age)

  claim identical(events_through(one, age), events_through(other, age))

  if age > 0 {
    same_past_same_events(one, other, age - 1)
    same_past_same_tide(one, other, age)
  }
}

proof fn past_comes_first(recipe: Recipe, age: Age, end: Age) {
  require age <= end

  spec past = events_through(recipe, age)
  spec whole = events_through(recipe, end)
  claim past.size <= whole.size and identical(whole[..past.size], past)
  claim every i, event in whole { (i < past.size) == (event.age <= age) }

  if end > 0 { past_comes_first(recipe, min(age, end - 1), end - 1) }
}
