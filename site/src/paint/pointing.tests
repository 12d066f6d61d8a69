import math { tau }
import random
import ../moon/crack { Crack }
import ../moon/history { History }
import ../moon/landmarks { Landmark }
import ../moon/recipe { Drift, Seed }
import ../moon/samples { band, crater_at, equator_crack, north_by, steady }
import ../moon/sphere { latitude_of, longitude_of, point_at }
import ../moon/strata { follow }
import ./labels { lay_out }
import ./projection { Camera }

// On these, a pixel in the middle is 0.01 moon radii high, and 0°N 0°E is at 314.16 and 157.08.
const map_frame = Frame { framing: :map(0.0), width: 100.0 * tau, height: 50.0 * tau }

const globe_frame = Frame {
  ..map_frame,
  framing: :globe(Camera { latitude: 0.0, zoom: 100.0 / (22.5 * tau) }, 0),
}

// A ridge that runs east and west, a fifth of a pixel wide.
fn ridge_through(place: Vector) -> Event {
  Event { age: 1, feature: :crack(Crack { ..equator_crack(0.001), chart: Chart.upright(place) }) }
}

fn target_north_by(frame: Frame, events: [Event], pixels: F64) -> Target {
  frame.target_at(events, frame.width / 2.0, frame.height / 2.0 - pixels)
}

test "a younger ridge takes clicks on a crater or a band from 2 pixels away, and no further" {
  frame = each(map_frame, globe_frame)
  events = [each(crater_at(north_by(0.0)), band()), ridge_through(north_by(0.0))]
  for side in [1.0, -1.0] {
    expect target_north_by(frame, events, side * 2.05) == :scar(1)
    expect target_north_by(frame, events, side * 2.15) == :scar(0)
  }
}

test "the nearer of two ridges is opened, whichever is younger" {
  frame = each(map_frame, globe_frame)
  events = [
    crater_at(north_by(0.0)), ridge_through(north_by(0.015)), ridge_through(north_by(-0.015)),
  ]
  expect target_north_by(frame, events, 0.3) == :scar(1)
  expect target_north_by(frame, events, -0.3) == :scar(2)
}

test "an older ridge, a buried one and a younger band or crater take no clicks" {
  frame = each(map_frame, globe_frame)
  (floor, small) = (crater_at(north_by(0.0)), crater_at(north_by(0.0), radius: 0.03))
  expect target_north_by(frame, [ridge_through(north_by(0.105)), floor], 9.0) == :scar(1)
  expect target_north_by(frame, [floor, ridge_through(north_by(0.022)), small], 3.6) == :scar(0)
  expect target_north_by(frame, [floor, band()], 4.0) == :scar(0)
}

test "a click right on a ridge keeps to it, and the shell and the sky are as they were" {
  ridges = [ridge_through(north_by(0.0)), ridge_through(north_by(0.015))]
  expect target_north_by(globe_frame, ridges, 0.0) == :scar(0)
  expect target_north_by(globe_frame, ridges, -7.0) == :scar(0)
  expect target_north_by(globe_frame, ridges, -9.0) == :shell
  expect target_north_by(globe_frame, ridges, -101.0) == :sky
}

test "a dot comes before the ridge that's under it, on a canvas that's finer than the page" {
  events = [crater_at(north_by(0.0)), ridge_through(north_by(0.0)), ridge_through(north_by(0.06))]
  map = FlatMap { center: 0.0, width: 1257, height: 628 }
  labels = lay_out([Landmark { index: 0, name: "Agys", spot: north_by(0.0) }], map, 26.0, _ => 50.0)
  named = Frame { ..map_frame, labeling: Labeling { labels, map, type_size: 26.0 } }
  expect target_north_by(map_frame, events, 0.0) == :scar(1)
  expect [0.0, 3.5, 5.5].map(pixels => target_north_by(named, events, pixels))
    == [:scar(0), :scar(0), :scar(2)]
}

test "a near miss finds a feature, and a wide one doesn't" {
  expect maker_near([band()], north_by(0.04), 0.02) == 0
  expect maker_near([band()], north_by(0.06), 0.02) is none
}

test "the 2 pixels are the screen's, even where the map is stretched" {
  place = point_at(75.0, 0.0)
  Chart { center, x_axis, y_axis } = Chart.upright(place)
  northward = Crack {
    ..equator_crack(0.0003),
    chart: Chart { center, x_axis: y_axis, y_axis: -x_axis },
  }

  events = [crater_at(place), Event { age: 1, feature: :crack(northward) }]
  (x, y) = position_in(map_frame, place)
  expect map_frame.target_at(events, x + 2.0, y) == :scar(1)
  expect map_frame.target_at(events, x + 2.3, y) == :scar(0)
}

fn position_in(frame: Frame, place: Vector) -> (F64, F64) {
  match frame.framing {
    :map(center) => {
      east = (longitude_of(place) - center + 180.0).floor_mod(360.0)
      (0.5 + (frame.width - 1.0) * east / 360.0, frame.height * (90.0 - latitude_of(place)) / 180.0)
    }
    :globe(camera, _) => {
      Globe { chart, x, y, radius } = Globe(camera, frame.width, frame.height)
      (x + radius * place.dot(chart.x_axis), y - radius * place.dot(chart.y_axis))
    }
  }
}

fn ridge_at(events: [Event], index: Size) -> Crack? {
  :crack(crack) = events[index].feature else return none
  if crack.is_band() { none } else { crack }
}

// This works the other way from the page: it carries a ridge forward, and puts it on the screen.
test "a click that's near a ridge, on an older crater or band, opens a ridge that's as near" (
  seed: Seed,
  drift: Drift,
) {
  events = History.grow(steady(seed, 80, 8, drift)).events
  var rng = random.new(seed)
  for _ in 0..30 {
    index = rng.below(events.size)
    line = (ridge_at(events, index) else continue).line()
    place = follow(events[index + 1..], line[line.size / 4 + rng.below(line.size / 2)])
    if maker_of(events, place) != index or latitude_of(place).abs() > 60.0 { continue }

    (north, east) = (latitude_of(place), longitude_of(place) + 80.0 * rng.float() - 40.0)
    camera = Camera { latitude: north, longitude: east, zoom: 1.0 + 2.0 * rng.float() }
    width = if rng.chance(0.5) { 390.0 } else { 796.0 }
    framing: Framing = if rng.chance(0.5) { :map(east) } else { :globe(camera, 0) }
    frame = Frame { framing, width, height: width / 2.0 }
    (ridge_x, ridge_y) = position_in(frame, place)
    (miss, angle) = (1.7 * rng.float(), tau * rng.float())
    (x, y) = (ridge_x + miss * angle.cos(), ridge_y + miss * angle.sin())
    under = maker_of(events, frame.ground_clicked(x, y) else continue) else continue
    if under >= index or ridge_at(events, under) is not none { continue }

    :scar(opened) = frame.target_at(events, x, y) else panic("no scar was opened")
    expect opened > under and ridge_at(events, opened) is not none
    ridge = ridge_at(events, opened) else continue
    if opened == index { continue }
    expect (ridge.banks_by(0.001, 0.0) + ridge.line_by(0.001)).any(point => {
      (bank_x, bank_y) = position_in(frame, follow(events[opened + 1..], point))
      (bank_x - x).hypot(bank_y - y) < max(miss + 0.3, 1.0)
    })
  }
}
