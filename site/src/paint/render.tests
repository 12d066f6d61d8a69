import crc { crc32 }
import random
import ../moon/recipe { Forces, Recipe }
import ../moon/samples { band, crater_at, equator_crack, north_by, changed_from, steady }
import ../moon/sphere { Chart, latitude_of, longitude_of }
import ../moon/spots { origin_now }
import ../moon/strata { maker_of }
import ../moon/timeline { Tick, end_of }
import ./lens { Lens }
import ./projection { Camera }
import ./shot { Framing }

test "the map's two edges are painted alike" (recipe: Recipe, tick: Tick, center: i8, shown: Lens) {
  bytes = paint_rows(Shot { recipe, tick, lens: shown, framing: :map(F64(center)) }, 15, 20, 0, 20)
  for row in bytes.chunks(4 * 15) { expect row[..4] == row[4 * 14..] }
}

// One row of a map that has a column for each degree, without the last, which repeats the first.
fn row_by_degrees(shot: Shot, center: F64, row: Size) -> List<u8> {
  paint_rows(Shot { ..shot, framing: :map(center) }, 361, 256, row, row + 1)[..4 * 360]
}

// Rounding can move a color by one level.
fn look_alike(left: [u8], right: [u8]) -> Bool {
  List.filled_by(left.size, i => Int(left[i]) - Int(right[i])).all(gap => gap.abs() <= 1)
}

// So the ground looks the same beside an edge as it does in the middle, where there's no join.
test "rolling the map only slides its colors round" (recipe: Recipe, tick: Tick, row: u8) {
  set_time_limit(120s)
  for shown in Lens.all {
    shot = Shot { recipe, tick, lens: shown, framing: :map(0.0) }
    unrolled = row_by_degrees(shot, 0.0, row)
    for degrees in [1, 180] {
      slid = unrolled[4 * degrees..] + unrolled[..4 * degrees]
      expect look_alike(row_by_degrees(shot, F64(degrees), row), slid)
    }
  }
}

// A seam that's fixed to the ground would roll with it. This paints a hair to each side of every
// whole degree, 180° among them.
test "no color jumps at a meridian" {
  set_time_limit(120s)
  (shown, age) = (each(Lens.natural, :ages, :strain), each(0, 24))
  shot = Shot { recipe: Recipe {}, tick: end_of(age), lens: shown, framing: :map(0.0) }
  for row in 0..256 by 15 {
    expect look_alike(row_by_degrees(shot, -1e-9, row), row_by_degrees(shot, 1e-9, row))
  }
}

// With no drift, the ice at 0°N 180° is stretched equally in every direction.
test "the strain mark that's on a locked moon's edges has no seam" {
  recipe = steady(seed: 41, strain: each(1, 72), impacts: 0, drift: 0)
  shot = Shot { recipe, tick: 0, lens: :strain, framing: :map(0.0) }
  for row in 124..132 {
    expect look_alike(row_by_degrees(shot, -1e-9, row), row_by_degrees(shot, 1e-9, row))
  }
}

test "the strain lens is orange just where the age's tide is stronger than the ice" {
  // Age 0 shows the tide that's coming, and every other age has its own from its first moment.
  (tick, age) = each((0, 1), (end_of(1), 1), (end_of(8) + 1, 9), (end_of(9), 9), (end_of(24), 24))
  shot = Shot { recipe: Recipe {}, tick, lens: :strain, framing: :map(0.0) }
  (map, tide) = (FlatMap { center: 0.0, width: 720, height: 360 }, Tide.during(Recipe {}, age))

  // This row runs between two rings of marks.
  var orange = 0
  for column, pixel in paint_rows(shot, 720, 360, 130, 131).chunks(4) {
    expect (pixel[0] > pixel[2]) == (tide.stretch_at(map.ground_at(column, 130)).amount > 40.0)
    if pixel[0] > pixel[2] { orange += 1 }
  }

  expect 0 < orange < 720
}

// A pixel is a blend if it's near an edge, or if even the hair-thin tip of a crack runs through it.
fn sole_maker(events: [Event], place: Vector, pixel_size: F64) -> Int? {
  maker = try maker_of(events, place)
  chart = Chart.upright(place)
  for step in -16..=16 {
    away = pixel_size * F64(step) / 16.0
    if maker_of(events, chart.lift(away, 0.0)) != maker { return none }
    if maker_of(events, chart.lift(0.0, away)) != maker { return none }
  }

  maker
}

test "the ages lens gives ground the hue of the age that made it" {
  shot = Shot { recipe: Recipe {}, lens: :ages, framing: :map(0.0) }
  (map, events) =
    (FlatMap { center: 0.0, width: 4000, height: 2000 }, History.grow(Recipe {}).events)
  var ages = Set<Int>()
  for column, pixel in paint_rows(shot, 4000, 2000, 700, 701).chunks(4) {
    maker = sole_maker(events, map.ground_at(column, 700), map.pixel_size()) else continue
    color = lens.age_color(events[maker].age)
    expect (F64(pixel[1]) / F64(pixel[0])).is_near(color.green / color.red, 0.09)
    expect (F64(pixel[0]) > F64(pixel[2])) == (color.red > color.blue)
    ages.add(events[maker].age)
  }

  expect ages.size >= 8
}

test "in any picture, a feature is painted as it would be if nothing had come before it" {
  set_time_limit(120s)
  framing: Framing = each(:map(0.0), :globe(Camera {}, 0))
  shot = Shot { recipe: Recipe {}, lens: each(Lens.natural, :ages, :strain), framing }
  (events, tide) = (History.grow(Recipe {}).events, Tide.during(Recipe {}, 24))
  bare = Scene { shot, projection: project(shot, 2000, 1000), layers: [], tide }
  var makers = Set<Int>()
  for column, pixel in paint_rows(shot, 2000, 1000, 350, 351).chunks(4) {
    probe = bare.probe_at(column, 350) else continue
    maker = sole_maker(events, probe.place, 2.0 * probe.blur) else continue
    younger = Scene { ..bare, layers: events[maker..].map(event => layer_for(event, shot)) }
    var rows = Rows { width: 2000, top: 350, bytes: List.filled(4 * 2000, u8(255)) }
    younger.paint_tile(edit rows, column, 350, 351)
    expect pixel == rows.bytes[4 * column..][..4]
    makers.add(maker)
  }

  expect makers.size >= 8
}

// One tile's row of pixels near the middle of a picture, and the ground under each.
fn middle_pixels(shot: Shot, row: Size) -> List<(Probe, List<u8>)> {
  tide = Tide.during(shot.recipe, 24)
  scene = Scene { shot, projection: project(shot, 4000, 2000), layers: layers_of(shot), tide }
  var rows = Rows { width: 4000, top: row, bytes: List.filled(4 * 4000, u8(255)) }
  scene.paint_tile(edit rows, 1994, row, row + 1)
  List.filled_by(tile_size, i => {
    probe = scene.probe_at(1994 + i, row) else panic("the middle is ground")
    (probe, copy rows.bytes[4 * (1994 + i)..][..4])
  })
}

test "in any picture, a picked scar's ground is marked, and younger ground isn't" (recipe: Recipe) {
  set_time_limit(120s)
  events = History.grow(recipe).events
  if events.is_empty() { return }
  var rng = random.new(recipe.seed)
  for shown in Lens.all {
    index = rng.below(events.size)
    place = origin_now(events, index)
    (latitude, longitude) = (latitude_of(place), longitude_of(place))
    globe = Framing.globe(Camera { latitude, longitude }, rng.between(-140, 140))
    map_row = ((90.0 - latitude) / 180.0 * 2000.0).to_int_clamped(0, 1999)
    for (framing, row) in [(globe, 1000), (Framing.map(longitude), map_row)] {
      shot = Shot { recipe, lens: shown, framing }
      unpicked = middle_pixels(shot, row)
      for i, (probe, pixel) in middle_pixels(Shot { ..shot, chosen: index }, row) {
        maker = sole_maker(events, probe.place, 2.0 * probe.blur) else continue
        if maker == index { expect pixel[1] > 120 and pixel[1] / 2 > pixel[0] }
        if maker > index { expect pixel == unpicked[i].1 }
      }
    }
  }
}

test "this age's features are fresh, and older ones are more faded" (recipe: Recipe, tick: Tick) {
  layers = layers_of(Shot { recipe, tick, framing: :map(0.0) })
  for i, layer in layers {
    expect 0.0 <= layer.weathering < 1.0
    expect (layer.weathering == 0.0) == (layer.event.age == age_at(tick))
    if i > 0 and layers[i - 1].event.age < layer.event.age {
      expect layers[i - 1].weathering > layer.weathering
    }
  }
}

// How far a lone scar's color at a place is from the bare shell's, at the end of an age.
fn contrast(scar: Event, place: Vector, age: Int) -> F64 {
  var scarred = Probe { place, blur: 0.001 }, bare = Probe { place, blur: 0.001 }
  scarred.meet(layer_for(scar, Shot { recipe: Recipe {}, tick: end_of(age), framing: :map(0.0) }))
  scarred.meet_shell(6, Tint {})
  bare.meet_shell(6, Tint {})
  gap = scarred.color - bare.color
  gap.red.abs() + gap.green.abs() + gap.blue.abs()
}

test "a scar and its dust fade toward the shell's color in every age, but still show" {
  (ridge, crater) =
    (Event { age: 1, feature: :crack(equator_crack(0.005)) }, crater_at(north_by(0.0)))

  // The last two are the band's stain and the crater's ejecta.
  (scar, y) = each((ridge, 0.001), (band(), 0.015), (crater, 0.04), (band(), 0.034), (crater, 0.13))
  contrasts = List.filled_by(24, ages_since => contrast(scar, north_by(y), 1 + ages_since))
  for i in 1..24 { expect contrasts[i] < contrasts[i - 1] }
  expect 0.05 < contrasts[23] / contrasts[0] < 0.6
}

test "a picture is the same however it's cut into strips" {
  shot = Shot { recipe: Recipe {}, framing: :globe(Camera {}, 0) }
  strips = paint_rows(shot, 90, 70, 0, 31) + paint_rows(shot, 90, 70, 31, 70)
  expect strips == paint_rows(shot, 90, 70, 0, 70)
}

fn figures_of(event: Event) -> Text {
  match event.feature {
    :crack(crack) => "{event.age} {crack.line()} {crack.half_width} {crack.slip}"
    :crater(crater) => "{event.age} {crater}"
  }
}

// Covers every event, and a small map in each lens.
fn checksum_of(recipe: Recipe) -> u32 {
  var checksum = crc32(0, History.grow(recipe).events.map(figures_of).join(" "))
  for shown in Lens.all {
    for age in [0, 13, 24] {
      shot = Shot { recipe, tick: end_of(age), lens: shown, framing: :map(0.0) }
      checksum = crc32(checksum, paint_rows(shot, 48, 24, 0, 24))
    }
  }

  checksum
}

// These were taken before there were eras. Changing one changes moons that people have links to.
test "an old link grows exactly the moon that it did" {
  set_time_limit(120s)
  recipes = [
    Recipe {},
    steady(seed: 41, strain: 72, impacts: 2, drift: 0),
    steady(seed: 999_999, strain: 100, impacts: 12, drift: 40),
  ]

  expect recipes.map(checksum_of) == [1_488_008_300, 3_860_909_150, 2_284_096_949]
}

test "changing the forces from some age on leaves the events and pictures before it alone" (
  recipe: Recipe,
  other: Recipe,
  tick: Tick,
  shown: Lens,
) {
  set_time_limit(120s)
  age = max(age_at(tick), 1)
  var changed = recipe
  for later in age..24 { changed.ages[later] = other.ages[later] }
  expect events_at(History.grow(changed), tick) == events_at(History.grow(recipe), tick)
  for framing in [Framing.map(0.0), :globe(Camera {}, 0)] {
    shot = Shot { recipe, tick, lens: shown, framing }
    expect paint_rows(Shot { ..shot, recipe: changed }, 24, 12, 0, 12)
      == paint_rows(shot, 24, 12, 0, 12)
  }
}

test "the strain lens shows no ice that can break once the tide has weakened" {
  recipe = changed_from(Recipe {}, 13, Forces { strain: 40, impacts: 0 })
  (tick, can_break) = each((end_of(12), true), (end_of(12) + 1, false), (end_of(13), false))
  pixels = paint_rows(Shot { recipe, tick, lens: :strain, framing: :map(0.0) }, 120, 60, 0, 60)
  expect pixels.chunks(4).any(pixel => pixel[0] > pixel[2]) == can_break
}
