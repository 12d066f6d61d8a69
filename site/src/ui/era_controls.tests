import test_tabs { BrowserTab, TestColor, css, open_blank_tab, open_tab, role, wait }
import ../driving { column_on_stage, open_moon, settle, start_era }

with test_tabs

const opening = "/?moon=6&strain=75&impacts=4&drift=16"

fn heading(tab: BrowserTab) -> Text { tab.texts(css(".eras h2")).join(" ") }

fn readings(tab: BrowserTab) -> List<Text> { tab.texts(css(".eras .reading")) }

fn lit_presets(tab: BrowserTab) -> List<Text> { tab.texts(css(".presets [aria-pressed=true]")) }

fn link(tab: BrowserTab) -> Text {
  wait(1s)
  tab.address()
}

test "the sliders and presets show and set the selected era alone" {
  set_time_limit(120s)
  tab = open_tab("{opening}&eras=9-100-1-32_20-30-0-0")
  expect tab.texts(css(".eras [role=tab]")) == ["1–8", "9–19", "20–24"]
  expect heading(tab) == "Ages 1 to 8" and lit_presets(tab) == ["Restless"]
  tab.click("9–19")
  expect heading(tab) == "Ages 9 to 19" and lit_presets(tab) == ["Shattered"]
  expect readings(tab) == ["100 ppm", "1 per age", "32° per age", "age 9"]
  tab.click("Locked")
  expect link(tab) == "{opening}&eras=9-72-2-0_20-30-0-0"

  tab.click("20–24")
  expect tab.is_visible("Too weak: the ice holds up to 40 ppm.") and lit_presets(tab).is_empty()
  tab.type("Tidal strain", "55")
  tab.type("Impacts", "7")
  tab.type("Shell drift", "3")
  expect link(tab) == "{opening}&eras=9-72-2-0_20-55-7-3"
  tab.reload()
  expect heading(tab) == "Ages 1 to 8"
}

test "selecting an era keeps the age shown, and the page says if the era hasn't begun" {
  set_time_limit(120s)
  tab = open_tab("/?strain=0&eras=13-0-1-0")
  tab.type("Age", "12")
  expect tab.texts(css(".eras header p")) == ["Era 1 of 2"]
  tab.click("13–24")
  expect tab.value("Age") == "12" and tab.is_visible("This era hasn't begun at age 12.")
  slider = tab.bounding_box("Impacts")
  tab.type("Age", "13")
  expect tab.texts(css(".eras header p")) == ["Era 2 of 2"]
  expect tab.bounding_box("Impacts") == slider
  tab.click("1–12")
  expect tab.value("Age") == "13"
  tab.type("Age", "0")
  expect tab.is_visible("This era hasn't begun at age 0.")
}

test "the same slider in two eras makes two steps for Back, even with the keys alone" {
  set_time_limit(120s)
  tab = open_tab("{opening}&eras=13-75-4-16")
  tab.press_in("Impacts", "right")
  tab.press_in("1–12", "right")
  tab.press_in("Impacts", "left")
  expect link(tab) == "/?moon=6&strain=75&impacts=5&drift=16&eras=13-75-3-16"
  tab.back()
  expect link(tab) == "/?moon=6&strain=75&impacts=5&drift=16&eras=13-75-4-16"
}

test "a new era is selected, leaves the moon as it was, and is one step for Back" {
  set_time_limit(120s)
  tab = open_moon()
  expect heading(tab) == "Ages 1 to 24"
  start_era(tab, 13)
  expect tab.count(css("canvas[aria-busy=true]")) == 0  // It isn't even painted again.
  expect heading(tab) == "Ages 13 to 24" and tab.is_visible("193 cracks and 96 craters")
  expect link(tab) == "{opening}&eras=13-75-4-16"
  tab.back()
  expect heading(tab) == "Ages 1 to 24" and link(tab) == "/"
}

// Some colors of both pictures, in each of the three colorings.
fn colors_shown(tab: BrowserTab) -> List<TestColor> {
  var colors = List<TestColor>()
  for plate in ["Portrait", "Flat map"] {
    tab.click(css("[role=tab]", text: plate))
    for lens in ["Natural", "Ages", "Strain"] {
      tab.click(lens)
      colors += column_on_stage(tab, 0.4)
    }
  }

  colors
}

test "calming the moon from age 13 leaves age 12 as it was" {
  set_time_limit(5m)
  tab = open_tab("/")
  tab.resize(390, 700)  // Small pictures are quicker to paint.
  tab.type("Age", "12")
  before = (colors_shown(tab), tab.texts(css(".chronicle li")))
  start_era(tab, 13)
  tab.type("Tidal strain", "40")
  tab.type("Impacts", "0")
  expect (colors_shown(tab), tab.texts(css(".chronicle li"))) == before
  expect tab.is_visible("This era hasn't begun at age 12.")

  // The Strain view goes by the age shown, whichever era is selected.
  tab.click("1–12")
  expect column_on_stage(tab, 0.4).any(color => color.r > color.b)
  tab.type("Age", "13")
  expect column_on_stage(tab, 0.4).all(color => color.r <= color.b)
  tab.type("Age", "24")
  expect tab.is_visible("112 cracks and 48 craters")
}

test "a shell that stops drifting at age 13 goes on cracking where it had got to" {
  set_time_limit(120s)
  tab = open_tab("/")
  start_era(tab, 13)
  tab.type("Shell drift", "0")
  expect tab.is_visible("194 cracks and 96 craters")
  tab.type("Age", "13")
  expect tab.count(css(".chronicle li")) == 7 and tab.count(css(".chronicle .crater")) == 4
  expect tab.texts(css(".chronicle li"))[0] == "161 Elis Ridge 2,247 km long"
}

test "Awakening batters a moon and then shatters it, and another moon keeps both eras" {
  set_time_limit(120s)
  tab = open_tab("{opening}&eras=5-0-0-0_20-0-0-0")
  tab.click("20–24")
  tab.click("Awakening")
  expect link(tab) == "/?moon=6&strain=44&impacts=12&drift=10&eras=13-100-1-32"
  expect heading(tab) == "Ages 1 to 12" and tab.is_visible("129 cracks and 156 craters")
  expect tab.texts(css(".eras [aria-pressed=true]")) == ["Battered", "Awakening"]
  tab.type("Age", "12")
  expect tab.is_visible("5 cracks and 144 craters")
  tab.type("Age", "13")
  expect tab.texts(css(".chronicle li"))[0].starts_with("150 Adera Ridge ")

  tab.click("13–24")
  expect lit_presets(tab) == ["Shattered"]
  tab.click("Locked")
  expect link(tab) == "/?moon=6&strain=44&impacts=12&drift=10&eras=13-72-2-0"
  tab.click("Another moon")
  expect link(tab).ends_with("&strain=44&impacts=12&drift=10&eras=13-72-2-0")
  expect not link(tab).contains("moon=6&") and heading(tab) == "Ages 13 to 24"
}

const freezing = "/?moon=6&strain=100&impacts=8&drift=32&eras=9-65-3-12_17-30-1-0"

fn start_limits(tab: BrowserTab) -> List<Text?> {
  ["min", "max"].map(name => tab.attribute("Era starts at", name))
}

test "one drag of an era's start is one step for Back, and so is removing the era" {
  set_time_limit(120s)
  tab = open_tab("/")
  tab.click("Freezing")
  expect link(tab) == freezing and tab.is_visible("111 cracks and 96 craters")
  expect not tab.is_visible("Era starts at") and not tab.is_visible("Remove this era")
  tab.click("17–24")
  expect start_limits(tab) == ["10", "24"] and tab.value("Era starts at") == "17"
  tab.click("9–16")
  expect start_limits(tab) == ["2", "16"] and tab.value("Era starts at") == "9"

  box = tab.bounding_box("Era starts at")
  for age in [9, 16, 2, 5] {
    tab.point_at("Era starts at", 8.0 + (box.width - 16.0) * F64(age - 2) / 14.0, box.height / 2.0)
    if age == 9 { tab.pointer_down() }
    expect tab.texts(css(".eras header p")) == ["Era 2 of 3"]
  }

  tab.pointer_up()
  expect heading(tab) == "Ages 5 to 16" and tab.is_visible("108 cracks and 76 craters")
  tab.click("Remove this era")
  expect heading(tab) == "Ages 1 to 16" and tab.is_visible("164 cracks and 136 craters")
  wait(1s)
  tab.back()
  expect heading(tab) == "Ages 5 to 16"
  tab.back()
  expect heading(tab) == "Ages 9 to 16" and link(tab) == freezing
}

test "an era of one age, after another of one, says that its start has no room to move" {
  set_time_limit(120s)
  tab = open_tab("/?eras=2-75-4-16_3-75-4-16")
  tab.click(css(".eras [role=tab]", text: "2"))
  expect heading(tab) == "Age 2" and tab.is_visible("No room to move: every era keeps an age.")
}

test "an era stays selected while its start is moved, even after Back" {
  set_time_limit(120s)
  tab = open_tab("/?strain=0&eras=5-0-1-0")
  tab.click("5–24")
  tab.type("Era starts at", "12")
  tab.click("1–11")
  wait(1s)
  tab.back()
  tab.type("Era starts at", "20")
  expect heading(tab) == "Ages 20 to 24"
}

test "the keys alone start, move and remove an era, and the focus stays among the controls" {
  set_time_limit(120s)
  tab = open_tab("/?strain=0&eras=3-0-1-0")
  tab.press_in("New era", "enter")
  expect tab.texts(css("[role=menuitem]:is(:disabled, [aria-disabled=true])")) == ["1", "3"]
  for key in ["1", "3", "enter"] { tab.press(key) }
  expect heading(tab) == "Ages 13 to 24" and tab.is_focused("New era")
  tab.press_in("Era starts at", "home")
  expect tab.texts(css(".eras [role=tab]")) == ["1–2", "3", "4–24"]
  for key in ["tab", "enter"] { tab.press(key) }
  expect heading(tab) == "Ages 3 to 24"
  tab.press("enter")
  expect heading(tab) == "Ages 1 to 24" and tab.count(css(".eras:focus-within")) == 1
}

test "on a phone, each of six eras can be selected by touch and by keys, and a seventh is refused" {
  set_time_limit(120s)
  tab = open_blank_tab()
  tab.add_touch_screen()
  tab.resize(390, 844)
  tab.visit("/")
  for age in [2, 3, 4, 5, 24] {
    expect not tab.is_visible("A moon can't have more than six eras.")
    tab.tap("New era")
    tab.tap(role(:menuitem, "{age}"))
  }

  expect not tab.is_visible("New era") and tab.is_visible("A moon can't have more than six eras.")
  expect tab.count(css(".eras:focus-within")) == 1
  expect tab.is_visible("193 cracks and 96 craters") and not tab.overflows_horizontally(css("html"))
  titles = ["Age 1", "Age 2", "Age 3", "Age 4", "Ages 5 to 23", "Age 24"]
  for i, span in ["1", "2", "3", "4", "5–23", "24"] {
    target = css(".eras [role=tab]", text: span)
    tab.tap(target)
    expect heading(tab) == titles[i]
    if i > 0 { expect tab.value("Era starts at") == span.cut_text("–").0 }
    expect tab.bounding_box(target).width >= 44.0 and not tab.overflows_horizontally(target)
  }

  for title in titles {
    tab.press("right")
    expect heading(tab) == title
  }
}

test "the menu for a new era shows all 24 ages at once" {
  set_time_limit(120s)
  tab = open_tab("/?strain=0")
  (width, height) = each((390, 844), (1280, 800))
  tab.resize(width, height)
  tab.click("New era")
  wait(1s)
  (menu, items) = (tab.bounding_box(role(:menu)), tab.bounding_boxes(role(:menuitem)))
  expect menu.x >= 0.0 and menu.x + menu.width <= F64(width) and items.size == 24
  for item in items {
    expect item.width >= 40.0 and item.x + item.width <= menu.x + menu.width
    expect item.height >= 40.0 and item.y + item.height <= min(menu.y + menu.height, F64(height))
  }
}
