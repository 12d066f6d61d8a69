import test_tabs { BrowserTab, css, open_tab, wait }
import ../driving {
  color_on_stage, column_on_stage, drag_stage, is_marked, open_cratered_moon, open_map, open_moon,
  story_heading, part_way,
}

with test_tabs

test "the map's edges match, wherever it's rolled to" {
  set_time_limit(120s)
  tab = open_moon()
  tab.click("Enlarge the flat map")
  edge = column_on_stage(tab, 0.0)
  expect edge == column_on_stage(tab, 1.0) and edge != column_on_stage(tab, 0.5)
  drag_stage(tab, 137.0)

  // That's 137 of the map's 675 pixels, or 73 degrees.
  expect tab.texts(css(".meridians span")) == ["107°E", "163°W", "73°W", "17°E", "107°E"]
  rolled = column_on_stage(tab, 0.0)
  expect rolled == column_on_stage(tab, 1.0) and rolled != edge
}

// How far apart two columns of the map are in color, on average, out of 255.
fn step_between(tab: BrowserTab, left: Int, right: Int) -> Int {
  last_column = tab.bounding_box(css(".map")).width - 1.0
  lefts = column_on_stage(tab, F64(left) / last_column)
  var total = 0
  for row, color in column_on_stage(tab, F64(right) / last_column) {
    other = lefts[row]
    total += (color.r - other.r).abs() + (color.g - other.g).abs() + (color.b - other.b).abs()
  }

  total / (3 * lefts.size)
}

test "the unmarked shell runs as smoothly across the map's edges as across its middle" {
  set_time_limit(120s)
  tab = open_moon("/?strain=0&impacts=0")
  tab.click("Enlarge the flat map")
  for (left, right) in [(336, 337), (673, 674), (0, 1), (673, 1)] {
    expect step_between(tab, left, right) <= 2
  }
}

test "the sun lights the side that its slider names" {
  set_time_limit(120s)
  tab = open_moon("/?strain=0&impacts=0")
  tab.type("Sun on the portrait", "90")
  expect tab.is_visible("90° right")
  expect color_on_stage(tab, 0.75, 0.5).r > 140 and color_on_stage(tab, 0.25, 0.5).r < 30
}

test "the sun's slider goes from 140° left to 140° right, by way of behind you" {
  set_time_limit(120s)
  tab = open_tab("/")
  for (key, reading) in [("home", "140° left"), ("end", "140° right")] {
    tab.press_in("Sun on the portrait", key)
    expect tab.texts(css(".looks .reading")) == [reading]
  }

  tab.type("Sun on the portrait", "0")
  expect tab.texts(css(".looks .reading")) == ["behind you"]
}

test "zooming fills the frame with ground, and the keys bring it back" {
  set_time_limit(120s)
  tab = open_moon("/?strain=0&impacts=0")
  whole = column_on_stage(tab, 0.01)
  tab.click("Zoom in")
  expect whole[4].r < 40 and color_on_stage(tab, 0.01, 0.5).r > 140
  expect not tab.is_visible(css(".stage.unzoomed"))
  tab.press_in(css(".globe"), "0")
  expect column_on_stage(tab, 0.01) == whole
  expect tab.is_visible(css(".stage.unzoomed"))
}

test "the wheel, a pinch and the + and - keys each zoom the globe" {
  set_time_limit(120s)
  tab = open_moon("/?strain=0&impacts=0")
  tab.scroll_by(css(".globe"), 0.0, -100.0)
  expect not tab.is_visible(css(".stage.unzoomed"))
  tab.scroll_by(css(".globe"), 0.0, 200.0)
  expect tab.is_visible(css(".stage.unzoomed"))

  tab.press_in(css(".globe"), "+")
  expect not tab.is_visible(css(".stage.unzoomed"))
  tab.press_in(css(".globe"), "-")
  expect tab.is_visible(css(".stage.unzoomed"))

  tab.finger_down(css(".globe"), 300.0, 300.0)
  tab.finger_down(css(".globe"), 340.0, 300.0, finger: 2)
  tab.finger_move(css(".globe"), 420.0, 300.0, finger: 2)
  expect not tab.is_visible(css(".stage.unzoomed"))
}

test "the keys' hint shows once they're used on the globe" {
  set_time_limit(120s)
  tab = open_moon("/?strain=0&impacts=0")
  expect tab.texts(css(".hint")) == ["Drag to turn, and scroll or pinch to zoom."]
  tab.press_in(css(".globe"), "0")
  expect tab.texts(css(".hint")) == ["Arrows turn, + and - zoom, and Enter picks."]
}

test "the arrow keys look east and west along the map" {
  set_time_limit(120s)
  tab = open_moon("/?strain=0&impacts=0")
  tab.click("Enlarge the flat map")
  tab.press_in(css(".map"), "right")
  expect tab.texts(css(".meridians span"))[2].ends_with("°E")
  for _ in 0..2 { tab.press_in(css(".map"), "left") }
  expect tab.texts(css(".meridians span"))[2].ends_with("°W")
}

test "Enter, the wheel and the + key do nothing on the flat map" {
  set_time_limit(120s)
  tab = open_map()
  tab.press_in(css(".map"), "enter")
  expect story_heading(tab) == "" and tab.texts(css(".toasts")).join("") == ""
  tab.scroll_by(css(".map"), 0.0, -100.0)
  tab.press_in(css(".map"), "+")
  expect tab.texts(css(".meridians span")) == ["180°", "90°W", "0°", "90°E", "180°"]
  tab.click("Portrait")
  expect tab.is_visible(css(".stage.unzoomed"))
}

test "a drag turns the globe, and stops doing so when it's interrupted" {
  set_time_limit(120s)
  tab = open_moon()
  before = column_on_stage(tab, 0.5)
  tab.finger_down(css(".globe"), 300.0, 300.0)
  tab.finger_move(css(".globe"), 380.0, 300.0)
  tab.cancel_touch()
  turned = column_on_stage(tab, 0.5)
  tab.point_at(css(".globe"), 200.0, 200.0)
  expect turned != before and column_on_stage(tab, 0.5) == turned
}

test "the ground follows a drag" {
  set_time_limit(120s)
  tab = open_cratered_moon()
  tab.click("5 Galos Crater 213 km wide")
  wait(1s)
  (right, down) = part_way(tab, -0.1, 0.08)
  drag_stage(tab, right, down, from: part_way(tab, 0.5, 0.5))
  expect is_marked(tab, 0.4, 0.58) and not is_marked(tab, 0.5, 0.5)
}

test "a press with Ctrl held, which opens a Mac's menu, doesn't take hold of the globe" {
  set_time_limit(120s)
  tab = open_cratered_moon()
  tab.click("5 Galos Crater 213 km wide")
  wait(1s)
  tab.hover(css(".globe"))
  tab.key_down("ctrl")
  tab.pointer_down()
  tab.key_up("ctrl")
  tab.point_at(css(".globe"), 100.0, 100.0)
  expect is_marked(tab, 0.5, 0.5)
}

test "each lens recolors the stage, and shows its key" {
  set_time_limit(120s)
  tab = open_moon("/?strain=0&impacts=0")
  tab.click("Ages")
  expect tab.is_visible("The original shell is dark gray.") and color_on_stage(tab, 0.5, 0.5).b < 70
  tab.click("Strain")
  unstrained = color_on_stage(tab, 0.5, 0.5)
  expect tab.is_visible("Holds") and unstrained.b > 2 * unstrained.r
}

test "a picked band is marked on the night side, and in the Strain view" {
  set_time_limit(120s)
  tab = open_tab("/")
  tab.set_frame_rate(4)
  tab.click(css(".chronicle button", showing: "Aduin Band"))
  wait(1s)
  tab.type("Sun on the portrait", "125")
  at_night = is_marked(tab, 0.5, 0.5)
  tab.click("Strain")
  expect (at_night, is_marked(tab, 0.5, 0.5)) == (true, true)
}

// How many pixels of sky lie between an element and the unzoomed globe.
fn clearance(tab: BrowserTab, target: Str) -> F64 {
  (frame, box) = (tab.bounding_box(css(".globe")), tab.bounding_box(target))
  (x, y) = (frame.x + frame.width / 2.0, frame.y + frame.height / 2.0)
  (nearest_x, nearest_y) = (x.clamp(box.x, box.x + box.width), y.clamp(box.y, box.y + box.height))
  (x - nearest_x).hypot(y - nearest_y) - 0.45 * min(frame.width, frame.height)
}

test "the moon's name is clear of the globe in a window 390 pixels wide" {
  set_time_limit(120s)
  tab = open_tab("/")
  tab.resize(390, 800)
  expect clearance(tab, css(".stage hgroup")) > 0.0
}

test "nothing on the stage covers the globe on any phone, even with a long name and large counts" {
  set_time_limit(120s)
  tab = open_tab("/?moon=606&strain=100&impacts=12")
  expect tab.texts(css(".stage h2")) == ["Manemar"]
  for width in 320..640 by 29 {
    tab.resize(width, 800)
    for target in [css(".stage hgroup"), css("[role=tablist]"), "Zoom in"] {
      expect clearance(tab, target) > 0.0
    }
  }
}

test "the switch covers nothing on the stage, in a window of any shape" {
  set_time_limit(120s)
  tab = open_tab("/?moon=606&strain=0&impacts=12")
  tab.click("Flat map")
  for (width, height) in [
    (320, 568), (639, 340), (640, 340), (844, 340), (1088, 548), (1920, 700),
  ] {
    tab.resize(width, height)
    switch = tab.bounding_box(css(".names-switch"))
    for other in tab.bounding_boxes(css(".map, .meridians, .stage hgroup, .stage [role=tablist]")) {
      expect not switch.overlaps(other)
    }
  }
}

// The globe takes every touch and turn of the wheel, so the page can be scrolled only beside it.
// This is how many pixels of the window it leaves, up or across, when it fills as much as it can.
fn room_to_scroll(tab: BrowserTab, width: Int, height: Int) -> F64 {
  tab.resize(width, height)
  globe = tab.bounding_box(css(".globe"))
  max(F64(width) - globe.width, F64(height) - globe.height)
}

test "a phone that's on its side can be scrolled past the globe" {
  set_time_limit(120s)
  expect room_to_scroll(open_tab("/?strain=0"), 844, 340) >= 44.0
}

test "in a window of any shape, the globe leaves a finger's room to scroll by" {
  set_time_limit(120s)
  tab = open_tab("/?strain=0&impacts=0")
  for width in [320, 390, 568, 639, 640, 844, 1087, 1088, 1400] {
    for height in [256, 340, 420, 548, 800] { expect room_to_scroll(tab, width, height) >= 44.0 }
  }
}

// A rule bends round a rounded corner. Such a corner can't be pointed at, so this then fails.
fn expect_straight_rule(tab: BrowserTab, target: Str, y: F64) {
  for x in [0.5, tab.bounding_box(target).width - 1.0] {
    expect tab.point_at(target, x, y) succeeds
  }
}

test "the rule under the tabs is straight at both ends" {
  set_time_limit(120s)
  tab = open_tab("/?strain=0&impacts=0")
  tabs = css("[role=tablist]")
  expect_straight_rule(tab, tabs, y: tab.bounding_box(tabs).height - 1.0)
}

test "every rule across the page is straight, on a desk or a phone and in each picture" {
  set_time_limit(120s)
  tab = open_tab("/?strain=0&impacts=0")
  tab.resize(each(390, 1280), 1400)
  tabs = css("[role=tablist]")
  for button in ["Zoom in", "Enlarge the flat map", "Enlarge the portrait", "Show all"] {
    tab.click(button)
    expect_straight_rule(tab, tabs, y: tab.bounding_box(tabs).height - 1.0)
    for ruled in [".looks", ".keepsakes", ".time-bar"] {
      expect_straight_rule(tab, css(ruled), y: 0.5)
    }
  }
}
