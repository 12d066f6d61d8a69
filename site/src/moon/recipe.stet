// What a person chooses. The same recipe always grows the same moon.

pub const last_age = 24

// Age 0 is the unmarked shell, before anything has happened to it.
pub type Age = Int where 0 <= it <= last_age

pub const seed_count = 1_000_000

pub type Seed = Int where 0 <= it < seed_count

pub const most_strain = 100

// The most that the tide stretches the ice, in parts per million.
pub type Strain = Int where 0 <= it <= most_strain

pub const most_impacts = 12

// How many impacts there are in each age.
pub type Impacts = Int where 0 <= it <= most_impacts

pub const most_drift = 40

// How far the shell turns in each age, in degrees.
pub type Drift = Int where 0 <= it <= most_drift

pub data Forces { strain: Strain = 75, impacts: Impacts = 4, drift: Drift = 16 }

// `ages` has the forces of ages 1 to 24.
pub data Recipe { seed: Seed = 6, ages: [Forces; last_age] = [Forces {}; last_age] }

// Age 0 has the forces that are coming in age 1.
pub fn Recipe.forces_in(self, age: Age) -> Forces { @ages[max(age, 1) - 1] }

// How many degrees the shell has turned by an age.
pub fn Recipe.turn_in(self, age: Age) -> Int { @ages[..age].sum(forces => forces.drift) }

// Whether two recipes have the same number, and the same forces up to the end of an age.
pub fn Recipe.agrees_through(self, other: Recipe, age: Age) -> Bool {
  claim result
    == (@seed == other.seed
      and every early in 1..=age { @forces_in(early) == other.forces_in(early) })

  for early in 1..=age {
    if @forces_in(early) != other.forces_in(early) { return false }
  }

  @seed == other.seed
}

// The shell never jumps: in each age, it turns on by just that age's drift.
pub proof fn drift_adds_up(recipe: Recipe, age: Age) {
  claim recipe.turn_in(age)
    == if age == 0 { 0 } else { recipe.turn_in(age - 1) + recipe.forces_in(age).drift }
}

pub proof fn same_past_same_turn(one: Recipe, other: Recipe, age: Age) {
  require one.agrees_through(other, age)

  claim one.turn_in(age) == other.turn_in(age)

  if age > 0 { same_past_same_turn(one, other, age - 1) }
}

pub table Preset | label: Str  | strain: Strain | impacts: Impacts | drift: Drift {
  restless       | "Restless"  | 75             | 4                | 16
  shattered      | "Shattered" | 100            | 1                | 32
  battered       | "Battered"  | 44             | 12               | 10
  locked         | "Locked"    | 72             | 2                | 0
}

pub fn Preset.forces(self) -> Forces {
  Forces { strain: @strain, impacts: @impacts, drift: @drift }
}
