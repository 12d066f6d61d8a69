import test_tabs { BrowserTab, css, open_tab, wait }

with test_tabs

const opening = "/?moon=6&strain=75&impacts=4&drift=16"

fn heading(tab: BrowserTab) -> Text { tab.texts(css(".eras h2")).join(" ") }

fn readings(tab: BrowserTab) -> List<Text> { tab.texts(css(".eras .reading")) }

fn lit_presets(tab: BrowserTab) -> List<Text> { tab.texts(css(".presets [aria-pressed=true]")) }

fn link(tab: BrowserTab) -> Text {
  wait(1s)
  tab.address()
}

test "the sliders and presets show and set the selected era alone" {
  set_time_limit(120s)
  tab = open_tab("{opening}&eras=9-100-1-32_20-30-0-0")
  expect tab.texts(css(".eras [role=tab]")) == ["1–8", "9–19", "20–24"]
  expect heading(tab) == "Ages 1 to 8" and lit_presets(tab) == ["Restless"]
  tab.click("9–19")
  expect heading(tab) == "Ages 9 to 19" and lit_presets(tab) == ["Shattered"]
  expect readings(tab) == ["100 ppm", "1 per age", "32° per age"]
  tab.click("Locked")
  expect link(tab) == "{opening}&eras=9-72-2-0_20-30-0-0"

  tab.click("20–24")
  expect tab.is_visible("Too weak: the ice holds up to 40 ppm.") and lit_presets(tab).is_empty()
  tab.type("Tidal strain", "55")
  tab.type("Impacts", "7")
  tab.type("Shell drift", "3")
  expect link(tab) == "{opening}&eras=9-72-2-0_20-55-7-3"
  tab.reload()
  expect heading(tab) == "Ages 1 to 8"
}

test "selecting an era keeps the age shown, and the page says if the era hasn't begun" {
  set_time_limit(120s)
  tab = open_tab("/?strain=0&eras=13-0-1-0")
  tab.type("Age", "12")
  expect tab.texts(css(".eras header p")) == ["Era 1 of 2"]
  tab.click("13–24")
  expect tab.value("Age") == "12" and tab.is_visible("This era hasn't begun at age 12.")
  slider = tab.bounding_box("Impacts")
  tab.type("Age", "13")
  expect tab.texts(css(".eras header p")) == ["Era 2 of 2"]
  expect tab.bounding_box("Impacts") == slider
  tab.click("1–12")
  expect tab.value("Age") == "13"
  tab.type("Age", "0")
  expect tab.is_visible("This era hasn't begun at age 0.")
}

test "the same slider in two eras makes two steps for Back, even with the keys alone" {
  set_time_limit(120s)
  tab = open_tab("{opening}&eras=13-75-4-16")
  tab.press_in("Impacts", "right")
  tab.press_in("1–12", "right")
  tab.press_in("Impacts", "left")
  expect link(tab) == "/?moon=6&strain=75&impacts=5&drift=16&eras=13-75-3-16"
  tab.back()
  expect link(tab) == "/?moon=6&strain=75&impacts=5&drift=16&eras=13-75-4-16"
}
