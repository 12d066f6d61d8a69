// Which story a click, a tap or Enter on the stage opens.
import test_tabs { BrowserTab, css, open_tab, wait }
import ../driving {
  click_stage, drag_stage, is_marked, open_cratered_moon, open_map, open_named_map, part_way,
  position_of, roll_to, settle, story_at, story_heading,
}
import ../moon/eras { Life }
import ../moon/history { History }
import ../moon/landmarks { Landmark, landmarks_among }
import ../moon/sphere { latitude_of, longitude_of }

with test_tabs

test "a click on the map or the globe picks the feature that's painted there" {
  set_time_limit(120s)
  tab = open_cratered_moon()
  tab.click("5 Galos Crater 213 km wide")
  wait(1s)
  click_stage(tab, part_way(tab, 0.01, 0.5))
  expect tab.texts(css(".chronicle h2")) == ["What happened in age 3"]
  click_stage(tab, part_way(tab, 0.52, 0.5))
  expect tab.texts(css(".chronicle h2")) == ["Galos Crater"]

  tab.click(css("[role=tab]", text: "Flat map"))
  (x, y) = ((180.0 - 157.7) / 360.0, (90.0 - 7.8) / 180.0)
  click_stage(tab, part_way(tab, x + 0.05, y))
  expect tab.has_text(css(".toasts"), "That's the original shell") and not is_marked(tab, x, y)
  click_stage(tab, part_way(tab, x, y))
  expect tab.texts(css(".chronicle h2")) == ["Galos Crater"] and is_marked(tab, x, y)
}

test "Enter picks the scar in the middle of the globe, so the keys alone can ask what one is" {
  set_time_limit(120s)
  tab = open_cratered_moon()

  // Each press turns the globe by 12.7°, so these go from 12°N 0° to 12°N 165.5°W. Zoomed in, they
  // turn it by half as much, and end at 5.6°N 159.2°W.
  for _ in 0..13 { tab.press_in(css(".globe"), "left") }
  tab.press("enter")
  expect tab.has_text(css(".toasts"), "That's the original shell")
  for key in ["+", "right", "down", "enter"] { tab.press(key) }
  expect tab.texts(css(".chronicle h2")) == ["Galos Crater"] and is_marked(tab, 0.55, 0.5)
}

test "wherever the keys take the globe, Enter opens the story that a click in its middle does" {
  set_time_limit(120s)
  tab = open_tab("/?strain=100&impacts=12")
  tab.resize(390, 700)
  var headings = Set<List<Text>>()
  for key in ["left", "left", "up", "+", "up", "right", "+", "+", "down", "left", "0", "down"] {
    tab.press_in(css(".globe"), key)
    tab.press("enter")
    by_key = tab.texts(css(".chronicle h2"))
    tab.press("escape")
    click_stage(tab, part_way(tab, 0.5, 0.5))
    expect by_key == tab.texts(css(".chronicle h2"))
    headings.add(by_key)
  }

  expect headings.size >= 5
}

test "a right click, which opens the browser's menu, neither picks a scar nor closes its story" {
  set_time_limit(120s)
  tab = open_cratered_moon()
  tab.click("5 Galos Crater 213 km wide")
  wait(1s)
  tab.point_at(css(".globe"), 5.0, 300.0)
  tab.right_click(css(".globe"))
  expect tab.texts(css(".chronicle h2")) == ["Galos Crater"]
  tab.press("escape")
  tab.hover(css(".globe"))
  tab.right_click(css(".globe"))
  expect tab.texts(css(".chronicle h2")) == ["What happened in age 3"]
}

test "a click or a tap on Aden Ridge opens it where it crosses Saruna Crater" {
  set_time_limit(120s)
  aden = "Aden Ridge Event 249 of 289, in age 21"
  tab = open_map()
  (x, y) = position_of(tab, 17.0, 46.0)
  for down in [0.0, -1.0, 1.0] { expect story_at(tab, x, y + down) == aden }
  (clear_x, clear_y) = position_of(tab, 25.0, 43.0)
  expect story_at(tab, clear_x, clear_y) == "Saruna Crater Event 99 of 289, in age 8"

  tab.resize(390, 844)
  (tap_x, tap_y) = position_of(tab, 17.0, 46.0)
  tab.finger_down(css(".map"), tap_x, tap_y)
  tab.finger_up()
  expect story_heading(tab) == aden
}

test "a click on either edge of the map opens the ridge that's on both" {
  set_time_limit(120s)
  tab = open_map()
  drag_stage(tab, 296.0)
  meridians = tab.texts(css(".meridians span"))
  expect meridians.first() == "46°E" and meridians.last() == "46°E"
  (width, y) = part_way(tab, 1.0, (90.0 - 17.0) / 180.0)
  for x in [0.0, width - 1.0] {
    expect story_at(tab, x, y) == "Aden Ridge Event 249 of 289, in age 21"
    tab.click("Close the story")
  }
}

test "a click on Agys's dot opens its story" {
  set_time_limit(120s)
  tab = open_named_map()
  (x, y) = position_of(tab, 4.0, -72.0)
  expect story_at(tab, x, y) == "Agys Crater Event 274 of 289, in age 23"
}

test "a click anywhere on Beleth's dot opens its story, though Liris Ridge is under it" {
  set_time_limit(120s)
  tab = open_map()
  (x, y) = position_of(tab, 21.5, 103.7)
  expect story_at(tab, x, y) == "Liris Ridge Event 221 of 289, in age 18"
  tab.click("Crater names")
  for (right, down) in [
    (0, 0), (3, 0), (-3, 0), (0, 3), (0, -3), (2, 2), (2, -2), (-2, 2), (-2, -2),
  ] {
    expect story_at(tab, x + F64(right), y + F64(down))
      == "Beleth Crater Event 184 of 289, in age 15"
  }
}

// The stories that clicks open in the middle of a crater's dot and round its rim.
fn stories_round(tab: BrowserTab, landmark: Landmark, center: F64) -> List<Text> {
  (north, east) = (latitude_of(landmark.spot), longitude_of(landmark.spot))
  (x, y) = position_of(tab, north, east, center: center)
  around = tab.bounding_box(css(".map")).width - 1.0
  [(0.0, 0.0), (3.0, 0.0), (-3.0, 0.0), (0.0, 3.0), (0.0, -3.0)].map(((right, down)) => {
    story_at(tab, (x + right).floor_mod(around), y + down)
  })
}

test "every dot opens its crater, even across the map's edge, unless it's been left out" {
  set_time_limit(5m)
  landmarks = landmarks_among(History.grow(Life.awakening.eras().recipe(6)).events, 6)
  tab = open_map(width: 390, height: 844, pixel_ratio: each(1.0, 3.0))
  tab.click("Awakening")

  // This puts the first dot on the edge.
  center = (longitude_of(landmarks[0].spot) + 180.0).floor_mod(360.0)
  roll_to(tab, center)
  left_out = landmarks.filter(landmark => landmark.name is "Amith" | "Ynuna")
  unnamed = left_out.map(landmark => stories_round(tab, landmark, center))
  tab.click("Crater names")
  settle(tab)
  expect left_out.size == 2
  expect left_out.map(landmark => stories_round(tab, landmark, center)) == unnamed
  for landmark in landmarks.filter(landmark => not left_out.has(landmark)) {
    for story in stories_round(tab, landmark, center) {
      expect story.starts_with("{landmark.name} Crater")
    }
  }
}
