import test_tabs { BrowserTab, css, open_tab, role, wait }
import ../driving {
  BlankLettering, open_map, open_named_map, position_of, roll_to, settle, story_at,
}
import ../moon/samples { opening_craters }

with test_tabs

const opening_names = "Sarael Agys Cadeda Aran Beleth Ulis Isaine Saruna"

// The names that are written as the pictures catch up with a step, each given once. This needs
// BlankLettering, which leaves only their outlines on the map.
fn names_after(tab: BrowserTab, step: fn()) -> Text {
  settle(tab)
  before = Lettering.write.calls.size
  step()
  settle(tab)
  var names = List<Text>()
  for call in Lettering.write.calls[before..] {
    if not names.has(call.args.words) { names.push(call.args.words) }
  }

  names.join(" ")
}

// In natural colors, even a dark crack has more red than this.
fn is_outline(tab: BrowserTab, x: F64, y: F64) -> Bool { tab.color_at(css(".map"), x, y).r < 80 }

// Whether the middle of a white dot in a dark ring is within a pixel of a place.
fn has_dot(tab: BrowserTab, north: F64, east: F64, center: F64 = 0.0) -> Bool {
  settle(tab)
  (near_x, near_y) = position_of(tab, north, east, center: center)
  for x in [near_x, near_x - 1.0, near_x + 1.0] {
    for y in [near_y, near_y - 1.0, near_y + 1.0] {
      ring = [(x - 3.0, y), (x + 3.0, y), (x, y - 3.0), (x, y + 3.0)]
      if is_whitish(tab, x, y) and ring.all(point => is_outline(tab, point.0, point.1)) {
        return true
      }
    }
  }

  false
}

// Type and dots are so small on the stage that few of their pixels are pure white.
fn is_whitish(tab: BrowserTab, x: F64, y: F64) -> Bool {
  color = tab.color_at(css(".map"), x, y)
  color.r > 160 and color.b > 160 and (color.r - color.b).abs() < 10
}

// Whether there's lettering on both sides of a place's meridian, this many pixels below it.
fn has_name(tab: BrowserTab, north: F64, east: F64, below: F64) -> Bool {
  (x, y) = position_of(tab, north, east)
  [1.0, -1.0].all(side => {
    List.filled_by(10, i => F64(6 + i)).any(far => is_outline(tab, x + side * far, y + below))
  })
}

test "the opening moon names eight craters, which keep their names as the map is rolled"
    with Lettering = BlankLettering {} {
  set_time_limit(120s)
  tab = open_map()
  expect not has_dot(tab, 4.0, -72.0) and Lettering.write.calls.is_empty()
  expect names_after(tab, () => tab.click("Crater names")) == opening_names
  for (_, north, east) in opening_craters {
    expect has_dot(tab, north, east) and has_name(tab, north, east, below: 12.0)
  }

  expect names_after(tab, () => roll_to(tab, 30.0)) == opening_names
  expect tab.texts(css(".meridians span"))[2] == "30°E" and not has_dot(tab, 4.0, -72.0)
  for (_, north, east) in opening_craters { expect has_dot(tab, north, east, center: 30.0) }
}

test "the names are those of the age and the moon that are shown"
    with Lettering = BlankLettering {} {
  set_time_limit(120s)
  tab = open_named_map()
  expect names_after(tab, () => tab.type("Age", "12"))
    == "Ulis Isaine Saruna Calis Elemar Elith Delaine Arwen"
  expect names_after(tab, () => tab.type("Age", "0")) == "" and not has_dot(tab, 22.0, 43.0)
  expect names_after(tab, () => tab.type("Age", "24")) == opening_names
  expect names_after(tab, () => tab.type("Impacts", "0")) == "" and not has_dot(tab, 22.0, 43.0)
}

test "Sarael has no name while it's growing, and then takes Calis's place"
    with Lettering = BlankLettering {} {
  set_time_limit(5m)
  tab = open_named_map()
  tab.set_frame_rate(4)
  (x, y) = position_of(tab, 44.0, -108.0)
  expect story_at(tab, x, y) == "Sarael Crater Event 264 of 289, in age 22"
  growing = names_after(tab, () => {
    tab.click("Watch it happen")
    wait(2s)
  })

  expect growing.contains("Calis") and not growing.contains("Sarael")
  wait(1s)
  whole = names_after(tab, () => tab.click("Close the story"))
  expect whole.contains("Sarael") and not whole.contains("Calis")
}

test "a buried spot loses its name, and a name at the south pole goes above its dot"
    with Lettering = BlankLettering {} {
  set_time_limit(120s)
  tab = open_named_map()
  tab.click("Battered")
  expect names_after(tab, () => tab.type("Age", "4")).contains("Uleda")
  expect has_dot(tab, -32.0, -9.0)
  expect not names_after(tab, () => tab.type("Age", "5")).contains("Uleda")
  expect not has_dot(tab, -32.0, -9.0)
  expect names_after(tab, () => tab.type("Age", "24")).contains("Duneda")
  expect has_dot(tab, -88.0, 17.0) and has_name(tab, -88.0, 17.0, below: -12.0)
}

test "Amith's dot is where cracks have carried its spot, and not where it struck" {
  set_time_limit(120s)
  tab = open_named_map()
  tab.click("Freezing")
  expect has_dot(tab, 4.0, 115.0) and not has_dot(tab, 4.0, 117.0)
  tab.type("Age", "1")
  tab.click(css(".chronicle li:nth-of-type(2) button"))
  expect tab.texts(css(".chronicle h2")) == ["Amith Crater"]
  expect tab.has_text(css(".chronicle"), "A comet struck at 4°N 117°E")
}

test "a phone leaves out the names that would overlap, however fine its screen is"
    with Lettering = BlankLettering {} {
  set_time_limit(120s)
  tab = open_map(width: 390, height: 844, pixel_ratio: each(1.0, 3.0))
  tab.click("Awakening")
  expect names_after(tab, () => tab.click("Crater names"))
    == "Hareda Falian Talera Ynian Liroch Moros"
}

test "even on a phone, a name is in white type of 12 pixels or more" {
  set_time_limit(120s)
  tab = open_map(width: 390, height: 844, pixel_ratio: each(1.0, 3.0))
  tab.click("Crater names")
  tab.click("Ages")  // This has no white of its own.
  settle(tab)
  (x, y) = position_of(tab, 4.0, -72.0)
  lettered = List.filled_by(18, i => y + 4.0 + F64(i)).count(row => {
    List.filled_by(36, i => x - 18.0 + F64(i)).any(column => is_whitish(tab, column, row))
  })

  // From the top of its A to the tail of its g, Agys is over nine tenths of its type's size.
  expect 11 <= lettered <= 14
}

test "a name that runs off one edge comes on at the other, so the edges still match"
    with Lettering = BlankLettering {} {
  set_time_limit(120s)
  tab = open_named_map()
  expect names_after(tab, () => roll_to(tab, 108.5)) == opening_names
  (_, y) = position_of(tab, 4.0, -72.0)
  last_column = tab.bounding_box(css(".map")).width - 0.5
  rows = List.filled_by(28, i => y - 6.0 + F64(i))
  expect rows.count(row => is_outline(tab, 0.5, row)) >= 4
  for row in rows {
    expect tab.color_at(css(".map"), 0.5, row) == tab.color_at(css(".map"), last_column, row)
  }
}

test "the switch is only on the flat map, starts off, and is neither in the link nor a step"
    with Lettering = BlankLettering {} {
  set_time_limit(120s)
  tab = open_tab("/")
  expect not tab.is_visible(role(:switch))
  tab.click("Locked")
  wait(1s)
  link = tab.address()
  tab.click("Flat map")
  expect not tab.is_checked(role(:switch, "Crater names"))
  tab.click("Crater names")
  wait(1s)
  expect tab.address() == link
  tab.back()
  expect tab.address() == "/" and tab.is_checked("Crater names")

  // That leaves the portrait on the stage, and the small map beside it.
  expect names_after(tab, () => tab.click("Portrait")) == ""
  expect names_after(tab, () => tab.click("Flat map")) == opening_names
  tab.reload()
  tab.click("Flat map")
  expect not tab.is_checked("Crater names")
}
