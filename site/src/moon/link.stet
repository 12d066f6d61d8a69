// How a link is read, and how it spells the eras after the first, as in "9-65-3-12_17-30-1-0".
import url { Param }
import ./eras { Era, EraAge, Eras }
import ./recipe { Drift, Forces, Impacts, Recipe, Seed, Strain }

// `is_whole` is false if the link gives a value that couldn't be used.
pub data Link { seed: Seed, eras: Eras, is_whole: Bool }

// `is_whole` is false if any entry was left out.
data Reading { eras: Eras, is_whole: Bool }

// A number that's missing, unreadable or out of range gets its usual value.
pub fn read_link(params: [Param]) -> Link {
  // Unless there's a warning, each number that the link gives is the one that the moon has.
  spec forces = result.eras.all[0].forces
  claim every param in params {
    if result.is_whole and not param.value.is_empty() {
      match param.name {
        "moon" => param.value.to_int() == result.seed
        "strain" => param.value.to_int() == forces.strain
        "impacts" => param.value.to_int() == forces.impacts
        "drift" => param.value.to_int() == forces.drift
        else => true
      }
    }
  }

  usual = Forces {}
  seed = Seed.of(number_of(params, "moon")) else Recipe {}.seed
  first = Forces {
    strain: Strain.of(number_of(params, "strain")) else usual.strain,
    impacts: Impacts.of(number_of(params, "impacts")) else usual.impacts,
    drift: Drift.of(number_of(params, "drift")) else usual.drift,
  }

  later = value_of(params, "eras")
  reading = read_eras(first, later)
  is_whole = reading.is_whole and params.all(param => is_used(param, seed, first, later))
  Link { seed, eras: reading.eras, is_whole }
}

fn is_used(param: Param, seed: Seed, first: Forces, later: Str) -> Bool {
  number = param.value.to_int()
  match param.name {
    _ if param.value.is_empty() => true
    "moon" => number == seed
    "strain" => number == first.strain
    "impacts" => number == first.impacts
    "drift" => number == first.drift
    "eras" => param.value == later
    else => true
  }
}

fn value_of(params: [Param], key: Str) -> Text {
  params.first_where(param => param.name == key)?.value else ""
}

fn number_of(params: [Param], key: Str) -> Int { value_of(params, key).to_int() else -1 }

pub fn spell_later_eras(eras: Eras) -> Text { eras.all[1..].map(spell_era).join("_") }

fn spell_era(era: Era) -> Text {
  "{era.start}-{era.forces.strain}-{era.forces.impacts}-{era.forces.drift}"
}

fn read_eras(first: Forces, later: Str) -> Reading {
  var eras = Eras(first), is_whole = true
  if later.is_empty() { return Reading { eras, is_whole } }
  for entry in later.split('_') {
    match read_era(entry) {
      some(era) if eras.can_add(era) => eras.add(era)
      else => is_whole = false
    }
  }

  Reading { eras, is_whole }
}

fn read_era(entry: Str) -> Era? {
  [start, strain, impacts, drift] = entry.split('-').list() else return none
  Era {
    start: try EraAge.of(try start.parse_digits(10)),
    forces: Forces {
      strain: try Strain.of(try strain.parse_digits(10)),
      impacts: try Impacts.of(try impacts.parse_digits(10)),
      drift: try Drift.of(try drift.parse_digits(10)),
    },
  }
}
