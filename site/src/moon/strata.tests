import ./samples { band, crater_at, north_by }
import ./sphere { distance, point_at }

test "a band splits an older crater, and pushes its halves apart" {
  side = each(1.0, -1.0)
  events = [crater_at(north_by(0.0)), band()]

  // The rim was at 0.1, and goes to 0.03 + 0.1 * (0.34 - 0.03) / 0.34, which is 0.1212.
  expect maker_of(events, north_by(side * 0.029)) == 1
  expect maker_of(events, north_by(side * 0.031)) == 0
  expect maker_of(events, north_by(side * 0.121)) == 0
  expect maker_of(events, north_by(side * 0.122)) is none
  expect distance(follow(events, north_by(side * 0.1)), north_by(side * 0.1212)) < 1e-4
}

test "a crater on an older band stays whole" {
  events = [band(), crater_at(north_by(0.0))]
  expect maker_of(events, north_by(0.0)) == 1 and maker_of(events, north_by(0.099)) == 1
  expect maker_of(events, north_by(0.101)) is none
  expect maker_of(events, point_at(0.0, 10.0)) == 0
}

test "a crack that passes beside a crater moves it" {
  events = [crater_at(north_by(0.15)), band()]
  expect maker_of(events[..1], north_by(0.06)) == 0 and maker_of(events, north_by(0.06)) is none
}

test "a band that's half open is half as wide" {
  events = [Event { ..band(), growth: 0.5 }]
  expect maker_of(events, north_by(0.014)) == 0 and maker_of(events, north_by(0.016)) is none
}
