// The moon that's being made. Its number and eras are kept only in the address, so a link shows the
// same moon, and Back undoes any change to it.
import router
import url
import ../moon/eras { Eras }
import ../moon/history { History }
import ../moon/link { read_link, spell_later_eras }
import ../moon/names { moon_name }
import ../moon/recipe { Forces, Seed, seed_count }

live linked = read_link(url.parse_query(query_of(router.url)))
live seed = @linked.seed

pub live eras = @linked.eras
pub live is_link_whole = @linked.is_whole
pub live recipe = @eras.recipe(@seed)
pub live history = History.grow(@recipe)
pub live address = address_of(@seed, @eras)
pub live name = moon_name(@seed)

// Changes that name the same slider are one step for Back, until the pointer is next pressed.
pub fn set_eras(chosen: Eras, slider: Str = "") {
  if chosen != @eras { router.step(address_of(@seed, chosen), name: slider) }
}

// The new seed is never the old one.
pub fn reseed() {
  router.step(address_of((@seed + 1 + Random.below(seed_count - 1)) % seed_count, @eras))
}

// router.query would give only the first value of a key that's repeated.
fn query_of(path: Str) -> Str { path.cut('#').0.cut('?').1 else "" }

fn address_of(moon: Seed, shown: Eras) -> Href {
  Forces { strain, impacts, drift } = shown.all[0].forces
  if shown.all.size == 1 {
    return "?moon={moon}&strain={strain}&impacts={impacts}&drift={drift}"
  }

  "?moon={moon}&strain={strain}&impacts={impacts}&drift={drift}&eras={spell_later_eras(shown)}"
}
