// The moon that's being made. Its number and eras are kept only in the address, so a link shows the
// same moon, and Back undoes any change to it.
import router
import ../moon/eras { Eras }
import ../moon/history { History }
import ../moon/link { read_eras, spell_later_eras }
import ../moon/names { moon_name }
import ../moon/recipe { Drift, Forces, Impacts, Recipe, Seed, Strain, seed_count }

// Anything that's missing or out of range gets its usual value.
live seed = Seed.of(number_in_address("moon")) else Recipe {}.seed
live reading = read_eras(forces_in_address(), router.query("eras") else "")

pub live eras = @reading.eras
pub live is_link_whole = @reading.is_whole
pub live recipe = @eras.recipe(@seed)
pub live history = History.grow(@recipe)
pub live address = address_of(@seed, @eras)
pub live name = moon_name(@seed)

// Changes that name the same slider are one step for Back, until the pointer is next pressed.
pub fn set_eras(chosen: Eras, slider: Str = "") {
  if chosen != @eras { router.step(address_of(@seed, chosen), name: slider) }
}

// The new seed is never the old one.
pub fn reseed() {
  router.step(address_of((@seed + 1 + Random.below(seed_count - 1)) % seed_count, @eras))
}

fn forces_in_address() -> Forces {
  usual = Forces {}
  Forces {
    strain: Strain.of(number_in_address("strain")) else usual.strain,
    impacts: Impacts.of(number_in_address("impacts")) else usual.impacts,
    drift: Drift.of(number_in_address("drift")) else usual.drift,
  }
}

fn number_in_address(key: Str) -> Int { router.query(key)?.to_int() else -1 }

fn address_of(moon: Seed, shown: Eras) -> Href {
  Forces { strain, impacts, drift } = shown.all[0].forces
  if shown.all.size == 1 {
    return "?moon={moon}&strain={strain}&impacts={impacts}&drift={drift}"
  }

  "?moon={moon}&strain={strain}&impacts={impacts}&drift={drift}&eras={spell_later_eras(shown)}"
}
