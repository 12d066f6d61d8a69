// How a link spells the eras after the first, as in "9-65-3-12_17-30-1-0".
import ./eras { Era, EraAge, Eras }
import ./recipe { Drift, Forces, Impacts, Strain }

// `is_whole` is false if any entry was left out.
pub data Reading { eras: Eras, is_whole: Bool }

pub fn spell_later_eras(eras: Eras) -> Text { eras.all[1..].map(spell_era).join("_") }

fn spell_era(era: Era) -> Text {
  "{era.start}-{era.forces.strain}-{era.forces.impacts}-{era.forces.drift}"
}

pub fn read_eras(first: Forces, later: Str) -> Reading {
  var eras = Eras(first), is_whole = true
  if later.is_empty() { return Reading { eras, is_whole } }
  for entry in later.split('_') {
    match read_era(entry) {
      some(era) if eras.can_add(era) => eras.add(era)
      else => is_whole = false
    }
  }

  Reading { eras, is_whole }
}

fn read_era(entry: Str) -> Era? {
  [start, strain, impacts, drift] = entry.split('-').list() else return none
  Era {
    start: try EraAge.of(try start.parse_digits(10)),
    forces: Forces {
      strain: try Strain.of(try strain.parse_digits(10)),
      impacts: try Impacts.of(try impacts.parse_digits(10)),
      drift: try Drift.of(try drift.parse_digits(10)),
    },
  }
}
