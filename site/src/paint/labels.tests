import ../moon/sphere { point_at }

// This has two pixels for each degree.
const chart = FlatMap { center: 0.0, width: 721, height: 360 }

// In 20 pixel type with 10 for each letter, a name of four letters has a plot of 46 by 25.
fn labels_at(places: [(Str, F64, F64)], map: FlatMap = chart) -> List<Label> {
  landmarks = List.filled_by(places.size, index => {
    (name, north, east) = places[index]
    Landmark { index, name, spot: point_at(north, east) }
  })

  lay_out(landmarks, map, 20.0, name => 10.0 * F64(name.size))
}

fn names_at(places: [(Str, F64, F64)]) -> Text {
  labels_at(places).map(label => label.name).join(" ")
}

test "a name is centered under its dot" {
  label = labels_at([("Agys", 30.0, -59.75)])[0]
  expect (label.x - 241.0).hypot(label.y - 120.0) < 1e-6
  expect label.plot == Plot { left: 218, top: 126, width: 46, height: 25 }
}

test "a name goes above only if there's no room below" {
  expect labels_at([("Agys", -74.5, 0.0)])[0].plot.top == 329 + 6
  expect labels_at([("Agys", -75.0, 0.0)])[0].plot.top == 330 - 6 - 25
  expect labels_at([("Agys", 90.0, 0.0)])[0].plot.top == 6
}

test "a name that would overlap a wider crater's is left out, and one that only touches isn't" {
  expect names_at([("Agys", 0.0, 0.25), ("Ulis", 0.0, 22.75)]) == "Agys"
  expect names_at([("Agys", 0.0, 0.25), ("Ulis", 0.0, 23.25)]) == "Agys Ulis"
  expect names_at([("Ulis", 12.0, 0.0), ("Agys", 0.0, 0.0)]) == "Ulis"
  expect names_at([("Ulis", 12.5, 0.0), ("Agys", 0.0, 0.0)]) == "Ulis Agys"
}

test "a name that's left out is in no other's way" {
  expect names_at([("Agys", 0.0, 0.0), ("Ulis", 0.0, 15.0), ("Aran", 0.0, 30.0)]) == "Agys Aran"
}

test "names don't overlap across the map's edges" {
  side = each(1.0, -1.0)
  expect names_at([("Agys", 0.0, side * 170.0), ("Ulis", 0.0, side * -170.0)]) == "Agys"
  expect names_at([("Agys", 0.0, side * 168.0), ("Ulis", 0.0, side * -168.0)]) == "Agys Ulis"
}

test "a dot takes just the pixels that it reaches, and the one on top takes any that are shared" {
  // These are at 241 across, and 329 and 333 down. With their outlines, they have a radius of 6.2.
  labels = labels_at([("Agys", -74.5, -59.75), ("Ulis", -76.5, -59.75)])
  labeling = Labeling { labels, map: chart, type_size: 20.0 }
  expect [233, 234, 247, 248].map(column => labeling.dot_on(column, 333)) == [none, 1, 1, none]
  expect [321, 322, 325, 326, 339, 340].map(row => labeling.dot_on(241, row))
    == [none, 0, 0, 1, 1, none]
}

type Degrees = Int where -180 <= it < 180

test "on a rolled map, a dot is shifted onto its spot" (east: Degrees, center: Degrees) {
  map = FlatMap { ..chart, center: F64(center) + 0.3 }
  label = labels_at([("Agys", 10.0, F64(east))], map)[0]
  (x, _) = map.position_of(point_at(10.0, F64(east)))
  expect shifts_on(map).any(shift => (label.x + shift - x).abs() < 1e-6)
}
