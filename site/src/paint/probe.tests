import random
import ../moon/history { History }
import ../moon/recipe { Recipe }
import ../moon/samples { band, crater_at, north_by }
import ../moon/sphere { random_point }
import ../moon/strata { maker_of }

fn layers_of(recipe: Recipe) -> List<Layer> {
  History.grow(recipe).events.map(event => Layer { event })
}

// The slow and obvious way, which passes over nothing.
fn sunk_alone(place: Vector, blur: F64, layers: [Layer]) -> Probe {
  var probe = Probe { place, blur }
  for layer in reverse layers { probe.meet(layer) }
  probe
}

test "passing over distant events changes nothing" (recipe: Recipe) {
  layers = layers_of(recipe)
  var rng = random.new(recipe.seed)
  for spread in [0.005, 0.02, 0.05, 0.1, 0.3, 2.0] {
    center = random_point(edit rng)
    places = List.filled_by(20, _ => (center + random_point(edit rng) * spread).normalize_or_zero())
    var probes = places.map(place => Probe { place, blur: 0.004 })
    sink(edit probes, layers)
    expect probes == places.map(place => sunk_alone(place, 0.004, layers))
  }
}

test "a feature looks the same as if nothing had come before it" (recipe: Recipe) {
  layers = layers_of(recipe)
  events = layers.map(layer => layer.event)
  var rng = random.new(recipe.seed)
  for _ in 0..60 {
    place = random_point(edit rng)
    probe = sunk_alone(place, 1e-12, layers)
    maker = maker_of(events, place)
    expect probe.is_sealed == (maker is not none)
    index = maker else continue
    expect probe == sunk_alone(place, 1e-12, layers[index..])
    expect probe.clearness < 1e-4
  }
}

test "a feature that's half grown is painted half as wide" {
  (event, edge) = each((band(), 0.015), (crater_at(north_by(0.0)), 0.05))
  layers = [Layer { event: Event { ..event, growth: 0.5 } }]
  expect sunk_alone(north_by(edge - 0.001), 0.001, layers).is_sealed
  expect not sunk_alone(north_by(edge + 0.001), 0.001, layers).is_sealed
}

test "a pixel on a feature's edge leaves the rest of itself to older ground" {
  (event, edge) = each((band(), 0.03), (crater_at(north_by(0.0)), 0.1))
  (beyond, share) = each((-0.0025, 0.25), (0.0025, 0.75))
  probe = sunk_alone(north_by(edge + beyond), 0.01, [Layer { event, has_dust: false }])
  expect not probe.is_sealed and probe.clearness.is_near(share, 0.02)
}
