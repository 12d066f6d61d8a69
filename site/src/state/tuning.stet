// The era that the controls show and set.
import ../moon/eras { EraAge, Life }
import ../moon/recipe { Forces }
import ./making

// An age in the selected era. Whatever Back does to the eras, one of them still has this age.
var anchor: EraAge = 1

pub live index = making.eras.index_at(@anchor)
pub live era = making.eras.all[@index]

// An era keeps its last age when its start is moved.
pub fn select(index: Size) { @anchor = making.eras.last_age_of(index) }

pub fn set_forces(forces: Forces) { making.set_eras(making.eras.with_forces(@index, forces)) }

// Each era's sliders are its own, so changes to two eras are never one step for Back.
pub fn slide_forces(forces: Forces, slider: Str) {
  making.set_eras(making.eras.with_forces(@index, forces), slider: "{slider} {@index}")
}

pub fn start_era_at(age: EraAge) {
  making.set_eras(making.eras.split_at(age))
  select(making.eras.index_at(age))
}

pub fn move_start(age: EraAge) {
  select(@index)  // Back may have left the anchor among the ages that the era is giving up.
  making.set_eras(making.eras.with_start(@index, age), slider: "start {@index}")
}

pub fn remove_era() { making.set_eras(making.eras.without(@index)) }

pub fn replace_eras(life: Life) {
  making.set_eras(life.eras())
  @anchor = 1
}
