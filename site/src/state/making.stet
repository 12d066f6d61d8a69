// The moon that's being made. Its number and eras are kept only in the address, so a link shows the
// same moon, and Back undoes any change to it.
import router
import ../moon/eras { Eras }
import ../moon/history { History }
import ../moon/link { params_of, read_link, write_link }
import ../moon/names { moon_name }
import ../moon/recipe { seed_count }

live linked = read_link(params_of(router.url))
live seed = @linked.seed

pub live eras = @linked.eras
pub live is_link_sound = @linked.is_sound
pub live recipe = @eras.recipe(@seed)
pub live history = History.grow(@recipe)
pub live address = write_link(@seed, @eras)
pub live name = moon_name(@seed)

// Changes that name the same slider are one step for Back, until the pointer is next pressed.
pub fn set_eras(chosen: Eras, slider: Str = "") {
  if chosen != @eras { router.step(write_link(@seed, chosen), name: slider) }
}

// The new seed is never the old one.
pub fn reseed() {
  router.step(write_link((@seed + 1 + Random.below(seed_count - 1)) % seed_count, @eras))
}
