import ./recipe { Age, Recipe }
import ./samples { equator_crack }
import ./sphere { distance, point_at, random_point }
import ./tide { Bulge }

fn polar_tide(height: F64) -> Tide {
  Tide { bulges: [Bulge { axis: point_at(90.0, 0.0), height }] }
}

test "ice that's stretched exactly to its strength holds" {
  var rng = random.new(1)
  pole = point_at(90.0, 0.0)
  expect Crack.open(polar_tide(40.0), pole, 0, edit rng) is none
  expect Crack.open(polar_tide(40.01), pole, 0, edit rng) is not none
  expect Crack.open(polar_tide(60.0), point_at(20.0, 0.0), 0, edit rng) is none
}

test "ice that's stretched from north to south cracks from east to west" (seed: u32) {
  var rng = random.new(seed)
  crack = Crack.open(polar_tide(100.0), point_at(35.0, 0.0), 0, edit rng) else panic("it held")
  expect crack.length_km() > 445.0  // The shortest has twelve legs of 37.5 km.
  expect crack.line().all(point => sphere.latitude_of(point).is_near(35.0, 5.0))
  expect crack.slip == 0.0
}

test "the two banks part by the width, and slide by the slip" {
  crack = equator_crack(0.03, slip: 0.01)
  (north_x, north_y) = crack.chart.flatten(crack.carry(point_at(0.0001, 0.0), 1.0))
  (south_x, south_y) = crack.chart.flatten(crack.carry(point_at(-0.0001, 0.0), 1.0))
  expect north_y.is_near(0.03, 1e-4) and south_y.is_near(-0.03, 1e-4)
  expect north_x.is_near(0.01, 1e-4) and south_x.is_near(-0.01, 1e-4)
  expect crack.width_km().is_near(90.0 / (1.0 + 0.015 * 0.015), 1e-9)
  expect crack.length_km().is_near(4.0 * (0.25).atan() * 1500.0, 0.1)
}

test "ice beyond the tips, or far to one side, stays put" {
  crack = equator_crack(0.03, slip: 0.01)
  for place in [point_at(1.0, 40.0), point_at(30.0, 0.0), point_at(0.0, 180.0)] {
    expect crack.carry(place, 1.0) == place and crack.bank_at(place, 1.0) is none
  }
}

test "old ice is moved, and none is lost or ends up in the band" (recipe: Recipe, age: Age) {
  var rng = random.new(recipe.seed)
  var strained = recipe
  for edit forces in strained.ages { forces.strain = 100 }
  strong = Tide.during(strained, age)
  crack =
    Crack.open(strong, random_point(edit rng), recipe.forces_in(age).drift, edit rng) else return
  for near in crack.line() {
    place = (near + random_point(edit rng) * 0.2).normalize_or_zero()
    opening = rng.float()
    moved = crack.carry(place, opening)
    bank = crack.bank_at(moved, opening)
    expect distance(bank?.before else moved, place) < 1e-7
    expect not (bank?.is_inside() else false)
  }
}

// The claim on `misses` would let it give up every time, which would only make stories slow.
test "a crack is known to miss a block beyond either tip, or far to either side" {
  (latitude, longitude) = each((0.0, 35.0), (0.0, -35.0), (25.0, 0.0), (-25.0, 0.0), (40.0, 140.0))
  block = Block.round(Chart.upright(point_at(latitude, longitude)).circle(0.05, 8))
  expect equator_crack(0.03).misses(block)
}
