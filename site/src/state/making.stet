// The moon that's being made. Its recipe is kept only in the address, so a link shows the same
// moon, and Back undoes any change to it.
import router
import ../moon/history { History }
import ../moon/names { moon_name }
import ../moon/recipe { Drift, Forces, Impacts, Recipe, Seed, Strain, last_age, seed_count }

// Anything that's missing or out of range gets its usual value.
live seed = Seed.of(number_in_address("moon")) else Recipe {}.seed
pub live forces = forces_in_address()
pub live recipe = Recipe { seed: @seed, ages: [@forces; last_age] }
pub live history = History.grow(@recipe)
pub live address = address_of(@seed, @forces)
pub live name = moon_name(@seed)

// Changes that name the same slider are one step for Back, until the pointer is next pressed.
pub fn set_forces(chosen: Forces, slider: Str = "") {
  if chosen != @forces { router.step(address_of(@seed, chosen), name: slider) }
}

// The new seed is never the old one.
pub fn reseed() {
  router.step(address_of((@seed + 1 + Random.below(seed_count - 1)) % seed_count, @forces))
}

fn forces_in_address() -> Forces {
  usual = Forces {}
  Forces {
    strain: Strain.of(number_in_address("strain")) else usual.strain,
    impacts: Impacts.of(number_in_address("impacts")) else usual.impacts,
    drift: Drift.of(number_in_address("drift")) else usual.drift,
  }
}

fn number_in_address(key: Str) -> Int { router.query(key)?.to_int() else -1 }

fn address_of(moon: Seed, shown: Forces) -> Href {
  "?moon={moon}&strain={shown.strain}&impacts={shown.impacts}&drift={shown.drift}"
}
