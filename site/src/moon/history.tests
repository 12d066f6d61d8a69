fn cracks_of(recipe: Recipe) -> List<Event> {
  History.grow(recipe).events.filter(event => event.feature is :crack(_))
}

fn craters_of(recipe: Recipe) -> List<Event> {
  History.grow(recipe).events.filter(event => event.feature is :crater(_))
}

test "a recipe always grows the same history, and another seed grows another" {
  expect History.grow(Recipe {}).events == History.grow(Recipe {}).events
  expect History.grow(Recipe { seed: 1 }).events != History.grow(Recipe { seed: 2 }).events
}

test "each age has as many impacts as were asked for" (recipe: Recipe) {
  craters = craters_of(recipe)
  for age in 1..=last_age {
    expect craters.count(event => event.age == age) == recipe.impacts
  }

  expect craters.size == 24 * recipe.impacts
}

test "a tide no stronger than the ice cracks nothing, and a stronger one cracks more" {
  expect cracks_of(Recipe { strain: 40, drift: 40 }).is_empty()
  expect 0 < cracks_of(Recipe { strain: 45 }).size < cracks_of(Recipe { strain: 80 }).size
}

test "the rate of impacts leaves the cracks alone, and the tide leaves the craters alone" {
  expect cracks_of(Recipe { impacts: 0 }) == cracks_of(Recipe { impacts: 12 })
  calm = craters_of(Recipe { strain: 0 })
  expect craters_of(Recipe { strain: 90 }).all(crater => calm.has(crater))
}
