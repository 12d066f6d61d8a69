// The moon that's being made. Its recipe is kept only in the address, so a link shows the same
// moon, and Back undoes any change to it.
import router
import ../moon/history { History }
import ../moon/names { moon_name }
import ../moon/recipe { Drift, Impacts, Recipe, Seed, Strain, seed_count }

pub live recipe = recipe_in_address()
pub live history = History.grow(@recipe)
pub live name = moon_name(@recipe.seed)

// Changes that name the same slider are one step for Back, until the pointer is next pressed.
pub fn set_recipe(chosen: Recipe, slider: Str = "") {
  if chosen != @recipe { router.step(address_of(chosen), name: slider) }
}

// The new seed is never the old one.
pub fn reseed() {
  seed = (@recipe.seed + 1 + Random.below(seed_count - 1)) % seed_count
  set_recipe(Recipe { ..@recipe, seed })
}

// Anything that's missing or out of range gets its usual value.
fn recipe_in_address() -> Recipe {
  usual = Recipe {}
  Recipe {
    seed: Seed.of(number_in_address("moon")) else usual.seed,
    strain: Strain.of(number_in_address("strain")) else usual.strain,
    impacts: Impacts.of(number_in_address("impacts")) else usual.impacts,
    drift: Drift.of(number_in_address("drift")) else usual.drift,
  }
}

fn number_in_address(key: Str) -> Int { router.query(key)?.to_int() else -1 }

pub fn address_of(shown: Recipe) -> Href {
  "?moon={shown.seed}&strain={shown.strain}&impacts={shown.impacts}&drift={shown.drift}"
}
