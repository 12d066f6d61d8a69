// Steps that the page tests share.
import browser
import math { tau }
import test_tabs { BrowserTab, TestColor, TestFile, becomes_true, css, open_tab, role }
import ./ui/lettering { Lettering }

pub fn open_moon(address: Str = "/") -> BrowserTab {
  tab = open_tab(address)
  settle(tab)
  tab
}

// The opening moon, with the flat map on the stage.
pub fn open_map(width: Int = 1440, height: Int = 900, pixel_ratio: F64 = 1.0) -> BrowserTab {
  tab = open_tab("/")
  tab.resize(width, height, pixel_ratio: pixel_ratio)
  tab.click("Flat map")
  tab
}

pub fn open_named_map() -> BrowserTab {
  tab = open_map()
  tab.click("Crater names")
  tab
}

// This moon's fifth event is a crater at 7.8°N 157.7°W, whose radius is 0.071 of the moon's.
pub fn open_cratered_moon() -> BrowserTab {
  tab = open_tab("/?moon=6&strain=0&impacts=2")
  tab.set_frame_rate(4)
  tab.type("Age", "3")
  tab
}

// Waits until every picture is sharp.
pub fn settle(tab: BrowserTab) {
  expect becomes_true(5s, () => tab.count(css("canvas[aria-busy=true]")) == 0)
}

// The stage's color at a position that's given as parts of its width and height, from
// the middle of the first pixel to the middle of the last.
pub fn color_on_stage(tab: BrowserTab, x: F64, y: F64) -> TestColor {
  settle(tab)
  box = tab.bounding_box(css(".frame canvas"))
  tab.color_at(css(".frame canvas"), 0.5 + x * (box.width - 1.0), 0.5 + y * (box.height - 1.0))
}

// Some colors down one column of the stage.
pub fn column_on_stage(tab: BrowserTab, x: F64) -> List<TestColor> {
  List.filled_by(9, row => color_on_stage(tab, x, F64(row + 1) / 10.0))
}

// Whether the stage has a picked scar's green there. The position is as for `color_on_stage`.
pub fn is_marked(tab: BrowserTab, x: F64, y: F64) -> Bool {
  color = color_on_stage(tab, x, y)
  color.g > 3 * color.r
}

// Where a place is on the stage's map, when that has the longitude `center` in its middle.
pub fn position_of(tab: BrowserTab, north: F64, east: F64, center: F64 = 0.0) -> (F64, F64) {
  box = tab.bounding_box(css(".map"))
  part = (east - center + 180.0).floor_mod(360.0) / 360.0
  (0.5 + (box.width - 1.0) * part, box.height * (90.0 - north) / 180.0)
}

// The position that's these parts of the stage's width and height from its top left corner.
pub fn part_way(tab: BrowserTab, right: F64, down: F64) -> (F64, F64) {
  box = tab.bounding_box(css(".frame canvas"))
  (right * box.width, down * box.height)
}

pub fn click_stage(tab: BrowserTab, at: (F64, F64)) {
  tab.point_at(css(".frame canvas"), at.0, at.1)
  tab.pointer_down()
  tab.pointer_up()
}

// The name and the number of the story that's open, or nothing if there isn't one.
pub fn story_heading(tab: BrowserTab) -> Text { tab.texts(css(".chronicle hgroup")).join("") }

pub fn story_at(tab: BrowserTab, x: F64, y: F64) -> Text {
  click_stage(tab, (x, y))
  story_heading(tab)
}

pub fn drag_stage(tab: BrowserTab, right: F64, down: F64 = 0.0, from: (F64, F64) = (200.0, 200.0)) {
  tab.point_at(css(".frame canvas"), from.0, from.1)
  tab.pointer_down()
  tab.point_at(css(".frame canvas"), from.0 + right, from.1 + down)
  tab.pointer_up()
}

// Drags a map that hasn't been rolled yet until the longitude `center` is in its middle.
pub fn roll_to(tab: BrowserTab, center: F64) {
  width = tab.bounding_box(css(".map")).width
  drag_stage(tab, -width * center / 360.0, from: (width - 10.0, 100.0))
}

// Points round the rim of a slider's 16px handle at both ends, where `y` is the handle's middle.
// A part that's clipped can't be pointed at, so this then fails.
pub fn point_round_handle(tab: BrowserTab, slider: Str, y: F64) {
  for x in [8.0, tab.bounding_box(slider).width - 8.0] {
    for eighth in 0..8 {
      angle = tau * F64(eighth) / 8.0
      expect tab.point_at(slider, x + 7.9 * angle.cos(), y + 7.9 * angle.sin()) succeeds
    }
  }
}

pub fn start_era(tab: BrowserTab, age: Int) {
  tab.click("New era")
  tab.click(role(:menuitem, "{age}"))
}

// Waits until the page has saved just that many files, and gives the last of them.
pub fn download(tab: BrowserTab, number: Size = 1) -> TestFile {
  expect becomes_true(30s, () => tab.downloads().size == number)
  tab.downloads()[number - 1]
}

// This writes nothing, and the test reads its calls.
pub data BlankLettering {}

pub BlankLettering is Lettering {
  fn write(self, _pen: OffscreenCanvasRenderingContext2D, _words: Str, _x: Int, _y: Int) {}
}
