// How a moon is written as a link and read back, as in
// "?moon=6&strain=100&impacts=8&drift=32&eras=9-65-3-12_17-30-1-0".
import url { Param }
import ./eras { Era, EraAge, Eras }
import ./recipe {
  Drift, Forces, Impacts, Recipe, Seed, Strain, most_drift, most_impacts, most_strain, seed_count,
}

// A link is sound unless it gives a value that couldn't be used.
pub data Link { seed: Seed, eras: Eras, is_sound: Bool }

pub fn write_link(seed: Seed, eras: Eras) -> Href {
  Forces { strain, impacts, drift } = eras.all[0].forces
  first: Href = "?moon={seed}&strain={strain}&impacts={impacts}&drift={drift}"
  if eras.all.size == 1 { first } else { "{first}&eras={spell_later_eras(eras)}" }
}

fn spell_later_eras(eras: Eras) -> Text { eras.all[1..].map(spell_era).join("_") }

fn spell_era(era: Era) -> Text {
  "{era.start}-{era.forces.strain}-{era.forces.impacts}-{era.forces.drift}"
}

// router.query would give only the first value of a key that's repeated.
pub fn params_of(address: Str) -> List<Param> {
  url.parse_query(address.cut('#').0.cut('?').1 else "")
}

// The first value of a key counts. Any other that differs from what's used makes the link unsound.
pub fn read_link(params: [Param]) -> Link {
  // Unless there's a warning, each number that the link gives is the one that the moon has.
  spec forces = result.eras.all[0].forces
  claim every param in params {
    if result.is_sound and not param.value.is_empty() {
      match param.name {
        "moon" => param.value.to_int() == result.seed
        "strain" => param.value.to_int() == forces.strain
        "impacts" => param.value.to_int() == forces.impacts
        "drift" => param.value.to_int() == forces.drift
        else => true
      }
    }
  }

  usual = Forces {}
  var is_sound = true
  seed = read_number(params, "moon", seed_count - 1, Recipe {}.seed, edit is_sound)
  first = Forces {
    strain: read_number(params, "strain", most_strain, usual.strain, edit is_sound),
    impacts: read_number(params, "impacts", most_impacts, usual.impacts, edit is_sound),
    drift: read_number(params, "drift", most_drift, usual.drift, edit is_sound),
  }

  eras = read_eras(params, first, edit is_sound)
  Link { seed, eras, is_sound }
}

// A number that's missing, unreadable or not from 0 to `most` gets its usual value.
fn read_number(params: [Param], key: Str, most: Int, usual: Int, edit is_sound: Bool) -> Int {
  number = match first_value(params, key).to_int() {
    some(given) if 0 <= given <= most => given
    else => usual
  }

  if gives_any(params, key, value => value.to_int() != number) { is_sound = false }
  number
}

// An entry that can't be read, or can't follow those that were kept, is left out.
fn read_eras(params: [Param], first: Forces, edit is_sound: Bool) -> Eras {
  later = first_value(params, "eras")
  if gives_any(params, "eras", value => value != later) { is_sound = false }
  var eras = Eras(first)
  if later.is_empty() { return eras }
  for entry in later.split('_') {
    match read_era(entry) {
      some(era) if eras.can_add(era) => eras.add(era)
      else => is_sound = false
    }
  }

  eras
}

fn read_era(entry: Str) -> Era? {
  [start, strain, impacts, drift] = entry.split('-').list() else return none
  Era {
    start: try EraAge.of(try start.parse_digits(10)),
    forces: Forces {
      strain: try Strain.of(try strain.parse_digits(10)),
      impacts: try Impacts.of(try impacts.parse_digits(10)),
      drift: try Drift.of(try drift.parse_digits(10)),
    },
  }
}

fn first_value(params: [Param], key: Str) -> Text {
  params.first_where(param => param.name == key)?.value else ""
}

// Whether the link gives such a value for a key. An empty one gives nothing.
fn gives_any(params: [Param], key: Str, is_such: fn(Str) -> Bool) -> Bool {
  params.any(param => param.name == key and not param.value.is_empty() and is_such(param.value))
}
