import test_tabs { BrowserTab, css, open_tab, wait }
import ../bitmap { Bitmap, size_of }
import ../driving { BlankLettering, download, drag_stage, open_named_map, settle }
import ../moon/samples { opening_craters, steady }
import ../moon/timeline { end_of }
import ../paint/projection { Camera }
import ../paint/render { paint_rows }
import ../paint/shot { Shot, usual_sun }
import ./lettering { Lettering }

with test_tabs

test "the portrait is saved once, as it was when the button was pressed" {
  set_time_limit(120s)
  tab = open_tab("/")
  tab.click("Save the portrait")
  tab.click("Save the portrait")
  tab.type("Age", "3")
  expect size_of(download(tab).body) == (2048, 2048)
  wait(1s)
  expect tab.downloads().map(file => file.name) == ["sarus-age-24-globe.png"]
}

test "moon 341 is shown and saved as Morvan" {
  set_time_limit(120s)
  tab = open_tab("/?moon=341")
  expect tab.texts(css(".stage h2")) == ["Morvan"]
  tab.click("Save the portrait")
  expect download(tab).name == "morvan-age-24-globe.png"
}

test "the map is saved at the age that's shown" {
  set_time_limit(120s)
  tab = open_tab("/")
  tab.type("Age", "2")
  tab.click("Save the flat map")
  file = download(tab)
  expect file.name == "sarus-age-2-map.png" and size_of(file.body) == (4096, 2048)
}

test "a link that's copied straight after a change has that change" {
  set_time_limit(120s)
  tab = open_tab("/")
  tab.type("Impacts", "11")
  tab.click("Copy a link to this moon")
  expect (tab.copied() else "").ends_with("/?moon=6&strain=75&impacts=11&drift=16")
}

test "the saved portrait is the same whichever picture is on the stage" {
  set_time_limit(120s)
  tab = open_tab("/?strain=0")
  tab.click("Save the portrait")
  first = download(tab)
  tab.click("Enlarge the flat map")
  tab.click("Save the portrait")
  expect download(tab, number: 2) == first
}

fn expect_on_stage(tab: BrowserTab, shot: Shot) {
  settle(tab)
  box = tab.bounding_box(css(".frame canvas"))
  (width, height) = (box.width.round().to_int_clamped(), box.height.round().to_int_clamped())
  for row in 10..height by 70 {
    painted = paint_rows(shot, width, height, row, row + 1)
    for column in 10..width by 70 {
      color = tab.color_at(css(".frame canvas"), F64(column) + 0.5, F64(row) + 0.5)
      expect [color.r, color.g, color.b] == painted[4 * column..][..3].map(level => Int(level))
    }
  }
}

// Compares rows of the download from its top down to `bottom`.
fn expect_saved(tab: BrowserTab, shot: Shot, bottom: Size = 2048) {
  saved = Bitmap.from_png(download(tab).body)
  for row in 0..bottom by 89 {
    expect saved.row(row) == paint_rows(shot, saved.width, saved.height, row, row + 1)
  }
}

const small_moon = steady(seed: 12, strain: 60, impacts: 2, drift: 30)

fn open_small_moon(age: Int) -> BrowserTab {
  tab = open_tab("/?moon=12&strain=60&impacts=2&drift=30")
  tab.type("Age", "{age}")
  tab
}

test "the saved portrait has the moon, age, sun and view that were on screen at the press" {
  set_time_limit(120s)
  tab = open_small_moon(9)
  tab.type("Sun on the portrait", "50")
  drag_stage(tab, 90.0, -60.0)
  tab.click("Zoom in")
  box = tab.bounding_box(css(".globe"))
  radius = 0.45 * min(box.width, box.height)
  camera = Camera {}.moved(90.0 / radius, -60.0 / radius, 2.0)
  shot = Shot { recipe: small_moon, tick: end_of(9), framing: :globe(camera, 50) }
  expect_on_stage(tab, shot)

  tab.click("Save the portrait")
  tab.type("Age", "3")
  tab.click("Strain")
  expect_saved(tab, shot, bottom: 1800)  // The caption is below that.
}

test "the saved map has the moon, age, colors and roll that are on screen" {
  set_time_limit(120s)
  tab = open_small_moon(15)
  tab.click("Enlarge the flat map")
  tab.click("Ages")
  drag_stage(tab, 135.0)
  center = -360.0 * 135.0 / tab.bounding_box(css(".map")).width
  shot = Shot { recipe: small_moon, tick: end_of(15), lens: :ages, framing: :map(center) }
  expect_on_stage(tab, shot)
  tab.click("Save the flat map")
  expect_saved(tab, shot)
}

test "a picked scar isn't marked in a saved picture" {
  set_time_limit(120s)
  tab = open_small_moon(2)
  tab.click(css(".chronicle li:nth-of-type(1) button"))
  expect tab.is_visible("Watch it happen")
  tab.click("Save the flat map")
  expect_saved(tab, Shot { recipe: small_moon, tick: end_of(2), framing: :map(0.0) })
}

test "a moon that's stopped early in its last age isn't saved as the final moon" {
  set_time_limit(120s)
  tab = open_tab("/?strain=0")
  tab.set_frame_rate(2)
  tab.click(css(".chronicle li:nth-of-type(1) button"))
  tab.click("Watch it happen")
  wait(6s)
  expect tab.is_visible("0 cracks and 93 craters")
  tab.click("Save the portrait")
  expect download(tab).name == "sarus-during-age-24-globe.png"
}

test "a map that's saved after Idian Ridge is watched is named for an unfinished age" {
  set_time_limit(120s)
  tab = open_tab("/")
  tab.set_frame_rate(2)
  tab.click(css(".chronicle button", showing: "Idian Ridge"))
  tab.click("Watch it happen")
  wait(6s)
  tab.click("Save the flat map")
  expect download(tab).name == "sarus-during-age-24-map.png"
}

// Where the lettering in one row of a saved portrait ends, or 0 if it has none. The ground is in
// the Ages lens, which has no white of its own.
fn lettering_end(saved: Bitmap, row: Size) -> Int {
  var end = 0
  for column, pixel in saved.row(row).chunks(4) {
    if pixel[0] > 200 and pixel[2] > 200 { end = column }
  }

  end
}

test "the portrait's caption has a name and a line below, which says more partway through an age" {
  set_time_limit(5m)
  tab = open_tab("/?strain=0&impacts=0")
  tab.set_frame_rate(4)
  tab.click("Ages")
  tab.click("Zoom in")  // This leaves no stars.
  tab.click("Save the portrait")
  finished = Bitmap.from_png(download(tab).body)
  tab.click("Grow it again")
  wait(750ms)
  tab.click("Save the portrait")
  tab.click("Pause")
  partway = Bitmap.from_png(download(tab, number: 2).body)
  expect 200 < lettering_end(finished, 1920) == lettering_end(partway, 1920)
  expect 500 < lettering_end(finished, 1984) < lettering_end(partway, 1984) - 40
}

// The lines that were written on the one picture that's being saved, from the top down.
fn caption_saved(tab: BrowserTab) -> List<Text> {
  _ = download(tab)
  Lettering.write.calls.sorted_by(call => call.args.y).map(call => call.args.words)
}

test "a portrait's caption has the name, age and counts that are pictured"
    with Lettering = BlankLettering {} {
  set_time_limit(120s)
  tab = open_tab("/")
  tab.type("Age", "12")
  tab.click("Save the portrait")
  expect caption_saved(tab) == ["Sarus", "Age 12 of 24, with 112 cracks and 48 craters"]
}

test "the unmarked shell is saved and captioned as age 0" with Lettering = BlankLettering {} {
  set_time_limit(120s)
  tab = open_tab("/")
  tab.type("Age", "0")
  tab.click("Save the portrait")
  expect caption_saved(tab) == ["Sarus", "Age 0 of 24, with 0 cracks and 0 craters"]
  expect download(tab).name == "sarus-age-0-globe.png"
}

test "a caption isn't changed by what's done while the portrait is painted"
    with Lettering = BlankLettering {} {
  set_time_limit(120s)
  tab = open_tab("/?moon=341&strain=0&impacts=1")
  tab.type("Age", "1")
  tab.click("Save the portrait")
  tab.type("Age", "20")
  tab.click("Another moon")
  expect Lettering.write.calls.is_empty()
  expect caption_saved(tab) == ["Morvan", "Age 1 of 24, with 0 cracks and 1 crater"]
}

test "a caption partway through an age counts only the events so far"
    with Lettering = BlankLettering {} {
  set_time_limit(120s)
  tab = open_tab("/?moon=606&strain=0")
  tab.set_frame_rate(2)
  tab.type("Age", "9")
  tab.click(css(".chronicle li:nth-of-type(2) button"))
  tab.click("Watch it happen")
  wait(6s)
  tab.click("Save the portrait")
  expect caption_saved(tab) == ["Manemar", "During age 9 of 24, with 0 cracks and 34 craters"]
}

// The words that are written on a picture as it's saved.
fn words_saved(tab: BrowserTab, button: Str) -> Text {
  settle(tab)
  (words, files) = (Lettering.write.calls.size, tab.downloads().size)
  tab.click(button)
  _ = download(tab, number: files + 1)
  Lettering.write.calls[words..].map(call => call.args.words).join(" ")
}

test "a map that's saved on a phone has all eight names" with Lettering = BlankLettering {} {
  set_time_limit(5m)
  tab = open_named_map()
  tab.resize(390, 844)
  tab.click("Awakening")
  expect words_saved(tab, "Save the flat map")
    == "Hareda Falian Talera Ynian Liroch Amith Moros Ynuna"
  expect size_of(download(tab).body) == (4096, 2048)
}

test "with the portrait on the stage, the saved map has names and the saved portrait has none"
    with Lettering = BlankLettering {} {
  set_time_limit(5m)
  tab = open_named_map()
  tab.click("Portrait")
  expect words_saved(tab, "Save the portrait")
    == "Sarus Age 24 of 24, with 193 cracks and 96 craters"
  expect_saved(tab, Shot { recipe: steady(), framing: :globe(Camera {}, usual_sun) }, bottom: 1800)
  expect words_saved(tab, "Save the flat map")
    == "Sarael Agys Cadeda Aran Beleth Ulis Isaine Saruna"
}

test "once the switch is off again, the map has nothing but ground, on the stage and when saved" {
  set_time_limit(5m)
  tab = open_named_map()
  settle(tab)
  tab.click("Crater names")
  shot = Shot { recipe: steady(), framing: :map(0.0) }
  expect_on_stage(tab, shot)
  tab.click("Save the flat map")
  expect_saved(tab, shot)
  expect tab.address() == "/"
}

fn is_pure_white(saved: Bitmap, column: Int, row: Int) -> Bool {
  saved.row(row)[4 * column..][..3].all(level => level == 255)
}

test "a saved map has its dots and 40 pixel names as they were when the button was pressed" {
  set_time_limit(5m)
  tab = open_named_map()
  tab.click("Ages")  // This has no white of its own.
  drag_stage(tab, 135.0)
  roll = 360.0 * 135.0 / tab.bounding_box(css(".map")).width
  tab.click("Save the flat map")
  tab.type("Age", "3")
  tab.click("Crater names")
  saved = Bitmap.from_png(download(tab).body)
  for (name, north, east) in opening_craters {
    column = (4095.0 * (east + roll + 180.0).floor_mod(360.0) / 360.0).to_int_clamped()
    row = (2048.0 * (90.0 - north) / 180.0).to_int_clamped()
    expect List
      .filled_by(25, i => i)
      .any(i => is_pure_white(saved, column + i % 5 - 2, row + i / 5 - 2))
    if name != "Agys" { continue }

    // From the top of its A to the tail of its g, that's over nine tenths of the type's size.
    lettered = List.filled_by(60, i => row + 14 + i).count(below => {
      List.filled_by(120, i => column - 60 + i).any(across => is_pure_white(saved, across, below))
    })

    expect 36 <= lettered <= 40
  }
}
