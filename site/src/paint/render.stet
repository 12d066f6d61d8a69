// Turns a shot into pixels. This runs as Wasm, in workers.
import ../moon/history { Event, History }
import ../moon/sphere { Vector }
import ../moon/tide { Tide }
import ../moon/timeline { age_at, events_at, ticks_per_age }
import ./color { Color, rgb }
import ./lens
import ./light
import ./probe { Layer, Probe, Tint, sink }
import ./projection { FlatMap, Globe }
import ./shot { Shot }
import ./sky { sky_at }

const tile_size = 12

// Ice loses its fresh color over about this many ages.
const weathering_ages = 15.0

type Projection = globe(Globe, sun: Vector) | map(FlatMap)

data Scene { shot: Shot, projection: Projection, layers: List<Layer>, tide: Tide }

// Some rows of a picture, with four bytes for each pixel.
data Rows { width: Size, top: Size, bytes: List<u8> }

// The rows from `top` up to `bottom` of a picture, as red, green, blue and alpha.
export fn paint_rows(shot: Shot, width: Size, height: Size, top: Size, bottom: Size) -> List<u8> {
  tide = Tide.during(shot.recipe, max(age_at(shot.tick), 1))
  scene = Scene { shot, projection: project(shot, width, height), layers: layers_of(shot), tide }
  var rows = Rows { width, top, bytes: List.filled(4 * width * (bottom - top), u8(255)) }
  for row in top..bottom by tile_size {
    for column in 0..width by tile_size {
      scene.paint_tile(edit rows, column, row, min(row + tile_size, bottom))
    }
  }

  take rows.bytes
}

fn project(shot: Shot, width: Size, height: Size) -> Projection {
  match shot.framing {
    :map(center) => :map(FlatMap { center, width, height })
    :globe(camera, sun) => :globe(Globe(camera, F64(width), F64(height)), light.sun_at(sun))
  }
}

fn layers_of(shot: Shot) -> List<Layer> {
  var layers = events_at(History.grow(shot.recipe), shot.tick).map(event => layer_for(event, shot))
  if shot.chosen is some(index) {
    layers[index].is_picked = true

    // Its stain is part of a crack's mark, even in a lens that shows no other dust.
    if layers[index].event.feature is :crack(_) { layers[index].has_dust = true }
  }

  layers
}

fn layer_for(event: Event, shot: Shot) -> Layer {
  if shot.lens is :ages {
    return Layer {
      event,
      tint: Tint { color: lens.age_color(event.age), amount: 1.0 },
      has_dust: false,
    }
  }

  ages_since = max(F64(shot.tick) / F64(ticks_per_age) - F64(event.age), 0.0)
  Layer { event, weathering: 1.0 - (-ages_since / weathering_ages).exp() }
}

fn Scene.paint_tile(self, edit rows: Rows, left: Size, top: Size, bottom: Size) {
  var probes = List<Probe>(), pixels = List<(Size, Size, Vector)>()
  for row in top..bottom {
    for column in left..min(left + tile_size, rows.width) {
      if @probe_at(column, row) is some(probe) {
        pixels.push((column, row, probe.place))
        probes.push(probe)
      } else {
        rows.put(column, row, @backdrop(column, row))
      }
    }
  }

  sink(edit probes, @layers)
  shell_tint = if @shot.lens is :ages { Tint { color: lens.undated, amount: 1.0 } } else { Tint {} }
  for i, (column, row, ground) in pixels {
    probes[i].meet_shell(@shot.recipe.seed, shell_tint)
    rows.put(column, row, @shade(probes[i], ground, column, row))
  }
}

fn Scene.probe_at(self, column: Size, row: Size) -> Probe? {
  match @projection {
    :map(map) => Probe { place: map.ground_at(column, row), blur: map.pixel_size() }
    :globe(globe, _) => {
      // Toward the limb, each pixel takes in more ground.
      place = try globe.ground_at(F64(column) + 0.5, F64(row) + 0.5)
      Probe { place, blur: 1.15 / (globe.radius * max(place.dot(globe.chart.center), 0.04).sqrt()) }
    }
  }
}

fn Scene.shade(self, probe: Probe, ground: Vector, column: Size, row: Size) -> Color {
  lit = marked(@lit(probe, ground), probe, ground)
  :globe(globe, _) = @projection else return lit
  coverage = globe.coverage(F64(column) + 0.5, F64(row) + 0.5)
  if coverage < 1.0 { @backdrop(column, row).mix(lit, coverage) } else { lit }
}

// The mark goes on last, so that neither night nor a lens's colors can hide it.
fn marked(lit: Color, probe: Probe, ground: Vector) -> Color {
  if probe.picked == 0.0 { return lit }
  lit.mix(light.hillshaded(lens.highlight, ground, probe.slope * 0.3), 0.8 * probe.picked)
}

// Only the natural portrait has a night side, since false colors have to be read everywhere.
fn Scene.lit(self, probe: Probe, ground: Vector) -> Color {
  match (@shot.lens, @projection) {
    (:natural, :globe(globe, sun)) =>
      light.sunlit(probe.color, ground, probe.slope, globe.from_view(sun))
    (:natural, :map(_)) => light.hillshaded(probe.color, ground, probe.slope)
    // The relief is gentle here, since a color that's too bright to show would change its hue.
    (:ages, _) => light.hillshaded(probe.color * 0.92, ground, probe.slope * 0.3)
    (:strain, _) => lens.strain_color(probe.color, @tide, ground, probe.blur)
  }
}

fn Scene.backdrop(self, column: Size, row: Size) -> Color {
  :globe(globe, sun) = @projection else panic("a map is ground all over")
  pixel_size = 0.5 / min(globe.x, globe.y)
  (right, up) = (F64(column) + 0.5 - globe.x, globe.y - F64(row) - 0.5)
  sky_at(right * pixel_size, up * pixel_size, pixel_size, sun)
}

fn Rows.put(edit self, column: Size, row: Size, color: Color) {
  at = 4 * ((row - @top) * @width + column)
  @bytes[at] = to_byte(color.red)
  @bytes[at + 1] = to_byte(color.green)
  @bytes[at + 2] = to_byte(color.blue)
}

fn to_byte(level: F64) -> u8 { u8((level * 255.0 + 0.5).to_int_clamped(0, 255)) }
