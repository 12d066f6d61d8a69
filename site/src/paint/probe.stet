// A pixel is painted by sinking a probe through the events, from the youngest down. Each event
// colors what the younger ones have left clear, and moves the probe back to where its ice was.
import vectors { vec3 }
import ../moon/crack { Crack }
import ../moon/crater { Crater }
import ../moon/history { Event }
import ../moon/sphere { Vector, distance }
import ../moon/strata { rewind }
import ./coats { Coat, ejecta_reach }
import ./color { Color, rgb }

// No pixel is anywhere near this narrow.
const finest_blur = 1e-12

// A false color, and how much of the true one it replaces.
pub data Tint { color: Color = rgb(0.0, 0.0, 0.0), amount: F64 = 0.0 }

// An event, and how it looks at the time that's shown. Its dust is the stain or the ejecta that it
// leaves on the ground round it.
pub data Layer {
  event: Event,
  weathering: F64 = 0.0,
  tint: Tint = Tint {},
  has_dust: Bool = true,
  is_picked: Bool = false,
}

// A probe is sealed once a feature has filled its whole pixel. `unfilled` is the share that no
// feature's ground has taken yet, and `picked` is the picked scar's share. Younger dust takes from
// neither, so it can't hide the scar's mark.
pub data Probe {
  place: Vector,
  blur: F64,
  color: Color = rgb(0.0, 0.0, 0.0),
  slope: Vector = vec3(0.0, 0.0, 0.0),
  clearness: F64 = 1.0,
  unfilled: F64 = 1.0,
  picked: F64 = 0.0,
  is_sealed: Bool = false,
}

pub fn Probe.meet(edit self, layer: Layer) {
  // Nothing older shows through a feature, or moves it.
  claim if old @is_sealed { identical(self, old self) }

  // The painter agrees with the stories: a feature fills a pixel only on its own ground, and sends
  // any other back to where its ice was.
  claim if not old @is_sealed and rewind(layer.event, old @place) is some(before) {
    identical(@place, before) and if @blur >= finest_blur { not @is_sealed }
  }

  if @is_sealed { return }
  match layer.event.feature {
    :crack(crack) => @meet_crack(crack, layer)
    :crater(crater) =>
      @meet_crater(Crater { ..crater, radius: crater.radius * layer.event.growth }, layer)
  }
}

fn Probe.meet_crack(edit self, crack: Crack, layer: Layer) {
  proved require not @is_sealed
  claim match crack.bank_at(old @place, layer.event.growth) {
    none => identical(self, old self)
    some(met) => identical(@place, met.before)
      and if @is_sealed and @blur >= finest_blur { met.is_inside() }
  }

  bank = crack.bank_at(@place, layer.event.growth) else return
  outside = bank.offset.abs() - bank.gap
  if outside < @blur / 2.0 and bank.gap > 0.0 {
    coat = coats.crack_coat(crack, bank, layer.weathering, @blur)
    @add_ground(coat, layer)
    @is_sealed = outside <= -@blur / 2.0
  }

  if layer.has_dust and not @is_sealed and bank.offset.abs() < coats.stain_reach(bank) {
    stain = coats.stain_coat(bank, layer.weathering)
    @add_beneath(stain, layer.tint)

    // A thin crack needs its stain to stand out, but a crater's ejecta would blur its pieces.
    if layer.is_picked { @picked += @unfilled * stain.opacity }
  }

  @place = bank.before
}

fn Probe.meet_crater(edit self, crater: Crater, layer: Layer) {
  proved require not @is_sealed
  claim identical(@place, old @place)
  claim if @is_sealed and @blur >= finest_blur { distance(@place, crater.center) < crater.radius }

  from_center = distance(@place, crater.center)
  outside = from_center - crater.radius
  if outside < @blur / 2.0 {
    coat = coats.crater_coat(crater, @place, layer.weathering, @blur)
    @add_ground(coat, layer)
    @is_sealed = outside <= -@blur / 2.0
  }

  if layer.has_dust and not @is_sealed and from_center < crater.radius * ejecta_reach {
    @add_beneath(coats.ejecta_coat(crater, @place, layer.weathering), layer.tint)
  }
}

pub fn Probe.meet_shell(edit self, seed: Int, tint: Tint) {
  claim if old @is_sealed { identical(self, old self) }

  if not @is_sealed { @add_beneath(coats.shell_coat(@place, seed, @blur), tint) }
}

fn Probe.add_ground(edit self, coat: Coat, layer: Layer) {
  @add_beneath(coat.roughened(@place, @blur), layer.tint)
  share = @unfilled * coat.opacity
  if layer.is_picked { @picked += share }
  @unfilled -= share
}

fn Probe.add_beneath(edit self, coat: Coat, tint: Tint) {
  share = @clearness * coat.opacity
  @color += coat.color.mix(tint.color, tint.amount) * share
  @slope += coat.slope * share
  @clearness -= share
}

// Sinks probes that are close together. That lets most events be passed over for all of them at
// once, which is where the painter's speed comes from.
pub fn sink(edit probes: [Probe], layers: [Layer]) {
  if probes.is_empty() { return }
  var (center, radius) = bounds_of(probes)
  for layer in reverse layers {
    if not may_touch(layer.event, center, radius) { continue }
    for edit probe in probes { probe.meet(layer) }
    if layer.event.feature is :crack(_) { (center, radius) = bounds_of(probes) }
  }
}

// A ball that holds all of the probes' pixels.
fn bounds_of(probes: [Probe]) -> (Vector, F64) {
  center = (probes[0].place + probes[probes.size - 1].place).normalize() else probes[0].place
  var farthest = 0.0, blur = 0.0
  for probe in probes {
    away = (probe.place - center).length_squared()
    if away > farthest { farthest = away }
    if probe.blur > blur { blur = probe.blur }
  }

  (center, farthest.sqrt() + blur)
}

fn may_touch(event: Event, center: Vector, radius: F64) -> Bool {
  match event.feature {
    :crack(crack) => crack.may_reach(center, radius)
    :crater(crater) => distance(center, crater.center) < radius + crater.radius * ejecta_reach
  }
}
