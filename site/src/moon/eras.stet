// How a moon's life is divided into runs of ages that have the same forces.
import ./recipe { Forces, Preset, Recipe, Seed, last_age }

pub const most_eras = 6

// Any age but 0, which is before the first era.
pub type EraAge = Int where 1 <= it <= last_age

// An era lasts until the next one starts.
pub data Era { start: EraAge, forces: Forces }

// There are one to six, each has an age, and together they cover all 24.
pub type Eras { pub readonly all: List<Era> }
  claim 1 <= @all.size <= most_eras and @all[0].start == 1
  claim every later in 0..@all.size {
    every earlier in 0..later { @all[earlier].start < @all[later].start }
  }

pub fn Eras.new(first: Forces) -> Eras { Eras { all: [Era { start: 1, forces: first }] } }

pub fn Eras.last_age_of(self, index: Size) -> EraAge {
  if index + 1 < @all.size { @all[index + 1].start - 1 } else { last_age }
}

pub fn Eras.length_of(self, index: Size) -> Int { @last_age_of(index) - @all[index].start + 1 }

// Which era an age is in.
pub fn Eras.index_at(self, age: EraAge) -> Size {
  claim result < @all.size
  claim every i, era in @all { (i <= result) == (era.start <= age) }

  @all.find_last_where(era => era.start <= age) else panic("the first era starts at age 1")
}

pub fn Eras.forces_in(self, age: EraAge) -> Forces { @all[@index_at(age)].forces }

// This is all that the geology and the painter are given, so they can't tell where eras start.
pub fn Eras.recipe(self, seed: Seed) -> Recipe {
  claim result.seed == seed
  claim every i in 0..last_age { result.ages[i] == @forces_in(i + 1) }
  claim every i, era in @all {
    every age in era.start..=@last_age_of(i) { result.forces_in(age) == era.forces }
  }

  var recipe = Recipe { seed }
  for age in 1..=last_age { recipe.ages[age - 1] = @forces_in(age) }

  recipe
}

// A moon depends only on its number and each age's forces, however the ages are divided.
pub proof fn division_changes_nothing(one: Eras, other: Eras, seed: Seed) {
  require every age in 1..=last_age { one.forces_in(age) == other.forces_in(age) }

  claim identical(one.recipe(seed), other.recipe(seed))
}

pub fn Eras.is_full(self) -> Bool { @all.size == most_eras }

pub fn Eras.can_add(self, era: Era) -> Bool {
  not @is_full() and era.start > @all[@all.size - 1].start
}

// Puts an era after all the others.
pub fn Eras.add(edit self, era: Era) {
  require @can_add(era)

  @all.push(era)
}

pub fn Eras.can_split_at(self, age: EraAge) -> Bool {
  not @is_full() and @all.all(era => era.start != age)
}

// Starts a new era, with the forces of the one that it's cut from.
pub fn Eras.split_at(self, age: EraAge) -> Eras {
  require @can_split_at(age)

  claim result.all.size == @all.size + 1 and result.all[result.index_at(age)].start == age
  claim every other in 1..=last_age { result.forces_in(other) == @forces_in(other) }

  var all = @all
  all.insert(@index_at(age) + 1, Era { start: age, forces: @forces_in(age) })
  Eras { all }
}

// The earliest and the latest that an era can start, if it and the one before are to keep an age.
pub fn Eras.start_limits(self, index: Size) -> (EraAge, EraAge) {
  require 1 <= index < @all.size

  (@all[index - 1].start + 1, @last_age_of(index))
}

pub fn Eras.with_start(self, index: Size, start: EraAge) -> Eras {
  require 1 <= index < @all.size
  require @start_limits(index).0 <= start <= @start_limits(index).1

  // Only the ages that pass from one era to the other get new forces.
  claim result.all.size == @all.size and result.all[index].start == start
  claim every age in 1..=last_age {
    result.forces_in(age)
      == if start <= age < @all[index].start {
        @all[index].forces
      } else if @all[index].start <= age < start {
        @all[index - 1].forces
      } else {
        @forces_in(age)
      }
  }

  var all = @all
  all[index].start = start
  Eras { all }
}

// The era's ages go to the one before it.
pub fn Eras.without(self, index: Size) -> Eras {
  require 1 <= index < @all.size

  claim result.all.size == @all.size - 1
  claim every age in 1..=last_age {
    result.forces_in(age)
      == if @index_at(age) == index { @all[index - 1].forces } else { @forces_in(age) }
  }

  var all = @all
  all.remove(index)
  Eras { all }
}

pub fn Eras.with_forces(self, index: Size, forces: Forces) -> Eras {
  require index < @all.size

  claim every age in 1..=last_age {
    result.forces_in(age) == if @index_at(age) == index { forces } else { @forces_in(age) }
  }

  var all = @all
  all[index].forces = forces
  Eras { all }
}

pub fn Eras.title_of(self, index: Size) -> Text {
  (first, last) = (@all[index].start, @last_age_of(index))
  if first == last { "Age {first}" } else { "Ages {first} to {last}" }
}

// The same, for where there's little room.
pub fn Eras.span_of(self, index: Size) -> Text {
  (first, last) = (@all[index].start, @last_age_of(index))
  if first == last { "{first}" } else { "{first}–{last}" }
}

// A preset for all of the eras at once.
pub table Life | label: Str {
  awakening    | "Awakening"
  freezing     | "Freezing"
}

pub fn Life.eras(self) -> Eras {
  match self {
    :awakening => Eras {
      all: [
        Era { start: 1, forces: Preset.battered.forces() },
        Era { start: 13, forces: Preset.shattered.forces() },
      ],
    }
    :freezing => Eras {
      all: [
        Era { start: 1, forces: Forces { strain: 100, impacts: 8, drift: 32 } },
        Era { start: 9, forces: Forces { strain: 65, impacts: 3, drift: 12 } },
        Era { start: 17, forces: Forces { strain: 30, impacts: 1, drift: 0 } },
      ],
    }
  }
}
