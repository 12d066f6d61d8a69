// All that happens to a moon, in the one order that it happens.
import random
import ./crack { Crack }
import ./crater { Crater }
import ./recipe { Age, Recipe, last_age, most_impacts }
import ./sphere { Vector, random_point }
import ./tide { Tide, ice_strength, strain_stays_within_recipe }

// This many weak spots are tried by the tide in each age.
const flaws_per_age = 22

// That many cracks, and as many craters as a recipe can ask for.
const most_events_per_age = flaws_per_age + most_impacts

// A crack relieves the ice within this distance for the rest of its age.
const relieved_distance = 0.1

pub type Feature = crack(Crack) | crater(Crater)

// `growth` is below 1 only for an event that is being shown partway through.
pub data Event { age: Age, feature: Feature, growth: F64 = 1.0 }

// Where the crack began, or the impact landed.
pub fn Event.origin(self) -> Vector {
  match @feature {
    :crack(crack) => crack.chart.center
    :crater(crater) => crater.center
  }
}

spec fn obeys_tide(feature: Feature, recipe: Recipe, age: Age) -> Bool {
  :crack(crack) = feature else return true
  stretch = Tide.during(recipe, age).stretch_at(crack.chart.center)
  stretch.amount > ice_strength and identical(crack.chart.y_axis, stretch.direction)
}

// An event is known by its position in `events`, and a later one is younger.
pub type History { pub readonly recipe: Recipe, pub readonly events: List<Event> }
  claim every later in 0..@events.size {
    every earlier in 0..later { @events[earlier].age <= @events[later].age }
  }
  claim every event in @events { event.age >= 1 and event.growth == 1.0 }
  claim every i in most_events_per_age..@events.size {
    @events[i - most_events_per_age].age < @events[i].age
  }
  // Every crack began where its own age's tide exceeded the ice's strength, and opened that way.
  claim every event in @events { obeys_tide(event.feature, @recipe, event.age) }

pub fn History.grow(recipe: Recipe) -> History {
  claim result.recipe == recipe

  var history = History { recipe, events: [] }
  for age in 1..=last_age { history.add_age(age) }

  history
}

fn History.add_age(edit self, age: Age) {
  proved require age >= 1 and every event in @events { event.age < age }

  // The past is never rewritten.
  claim identical(@events[..old @events.size], old @events[..])
  claim @recipe == old @recipe and every event in @events { event.age <= age }

  features = mix_in_craters(open_cracks(@recipe, age), @recipe, age)
  @events.append(features.map(feature => Event { age, feature }))
}

// Cracks and craters have random numbers of their own in each age, so that moving one slider
// doesn't reshuffle what the others made.
fn open_cracks(recipe: Recipe, age: Age) -> List<Crack> {
  claim every crack in result { obeys_tide(:crack(crack), recipe, age) }
  claim result.size <= flaws_per_age

  (tide, drift) = (Tide.during(recipe, age), recipe.forces_in(age).drift)
  var cracks = List<Crack>()
  for flaw in 0..flaws_per_age {
    var rng = random.stream(recipe.seed, 1000 * (flaw + 1) + age)
    place = random_point(edit rng)
    if cracks.any(crack => relieves(crack, place)) { continue }
    if Crack.open(tide, place, drift, edit rng) is some(crack) { cracks.push(crack) }
  }

  cracks
}

fn relieves(crack: Crack, place: Vector) -> Bool {
  crack.bank_at(place, 1.0) is some(bank) and bank.offset.abs() < relieved_distance
}

fn mix_in_craters(cracks: [Crack], recipe: Recipe, age: Age) -> List<Feature> {
  proved require every crack in cracks { obeys_tide(:crack(crack), recipe, age) }
  claim every feature in result { obeys_tide(feature, recipe, age) }
  claim result.size == cracks.size + recipe.forces_in(age).impacts

  var features = cracks.map(crack => Feature.crack(crack))
  var rng = random.stream(recipe.seed, 100 + age)
  for _ in 0..recipe.forces_in(age).impacts {
    turn = (rng.float() * F64(features.size + 1)).to_int_clamped(0, features.size)
    features.insert(turn, :crater(Crater.strike(edit rng)))
  }

  features
}

// How many events have happened by the end of an age. They're always the first so many.
pub fn History.count_through(self, age: Int) -> Size {
  claim result <= @events.size
  claim every i in 0..@events.size { (i < result) == (@events[i].age <= age) }

  @events.find_where(event => event.age > age) else @events.size
}

pub proof fn weak_tide_cracks_nothing(history: History, index: Size) {
  require index < history.events.size
  require history.recipe.forces_in(history.events[index].age).strain <= 40

  claim history.events[index].feature is :crater(_)

  event = history.events[index]
  strain_stays_within_recipe(history.recipe, event.age, event.origin())
}
