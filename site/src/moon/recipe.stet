// What a person chooses. The same recipe always grows the same moon.

pub const last_age = 24

// Age 0 is the unmarked shell, before anything has happened to it.
pub type Age = Int where 0 <= it <= last_age

pub type Seed = Int where 0 <= it <= 999_999

// The most that the tide stretches the ice, in parts per million.
pub type Strain = Int where 0 <= it <= 100

// How many impacts there are in each age.
pub type Impacts = Int where 0 <= it <= 12

// How far the shell turns in each age, in degrees.
pub type Drift = Int where 0 <= it <= 40

pub data Recipe { seed: Seed = 7, strain: Strain = 65, impacts: Impacts = 4, drift: Drift = 16 }
