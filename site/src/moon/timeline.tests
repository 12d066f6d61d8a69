import ./recipe { Recipe }

expect age_at(0) == 0 and age_at(1) == 1 and age_at(end_of(7)) == 7 and age_at(end_of(7) + 1) == 8

test "the end of an age shows all of it, and none of the next" (recipe: Recipe, age: Age) {
  history = History.grow(recipe)
  expect events_at(history, end_of(age)) == history.events.filter(event => event.age <= age)
}

test "only the youngest event is ever unfinished" (recipe: Recipe, tick: Tick) {
  events = events_at(History.grow(recipe), tick)
  for i, event in events {
    expect event.growth == 1.0 or (i == events.size - 1 and 0.0 < event.growth < 1.0)
  }
}

test "an event grows from nothing to its full size during its turn" {
  history = History.grow(Recipe {})
  (start, end) = turn_of(history, 40)
  expect events_at(history, start) == history.events[..40]
  expect events_at(history, start + (end - start) / 4)[40].growth.is_near(0.25, 0.01)
  expect events_at(history, end) == history.events[..41]
}
