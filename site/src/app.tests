import test_tabs { BrowserTab, css, open_tab, wait }
import ./driving { download, open_moon, point_round_handle }

with test_tabs

test "the page paints a lit globe in dark space" {
  set_time_limit(120s)
  tab = open_moon()
  expect tab.color_at(css(".globe"), 250.0, 300.0).r > 100
  expect tab.color_at(css(".globe"), 5.0, 500.0).r < 30
}

test "the example in README.md runs as shown" {
  set_time_limit(120s)
  tab = open_tab("/?moon=77&strain=100&impacts=1&drift=32")
  expect moon_shown(tab)[3] == "Morion 223 cracks and 24 craters"
  tab.type("Age", "1")
  tab.click(css(".chronicle button", showing: "Rhys Ridge"))
  tab.type("Age", "24")
  expect tab.is_visible("Younger cracks have since moved that spot 53 km.")
  expect tab.texts(css(".chronicle h3")) == ["Crossed since by"]
  expect tab.count(css(".chronicle li")) == 16
  tab.click("Save the portrait")
  expect download(tab).name == "morion-age-24-globe.png"
}

test "the sliders are kept in the address, and outlast a reload" {
  set_time_limit(120s)
  tab = open_tab("/?moon=12")
  tab.type("Tidal strain", "40")
  tab.type("Impacts", "9")
  tab.type("Shell drift", "3")
  wait(300ms)
  expect tab.address() == "/?moon=12&strain=40&impacts=9&drift=3"
  tab.reload()
  expect tab.texts(css("[aria-label=Forces] .reading")) == ["40 ppm", "9 per age", "3° per age"]
  expect tab.is_visible("Too weak: the ice holds up to 40 ppm.")
}

test "End and Home take each force to its limits" {
  set_time_limit(120s)
  tab = open_tab("/")
  for (key, forces, counts) in [
    ("end", "strain=100&impacts=12&drift=40", "228 cracks and 288 craters"),
    ("home", "strain=0&impacts=0&drift=0", "0 cracks and 0 craters"),
  ] {
    for slider in ["Tidal strain", "Impacts", "Shell drift"] { tab.press_in(slider, key) }
    wait(1s)
    expect tab.address() == "/?moon=6&{forces}" and tab.is_visible(counts)
  }
}

test "a mangled link keeps the parts that make sense" {
  set_time_limit(120s)
  tab = open_tab("/?moon=-4&strain=101&impacts=lots&drift=40")
  expect tab.texts(css("[aria-label=Forces] .reading")) == ["75 ppm", "4 per age", "40° per age"]
}

const warning = "Part of this link couldn't be read."

test "a link that has picked up a period says so, until its drift is set" {
  set_time_limit(120s)
  tab = open_tab("/?moon=77&strain=100&impacts=1&drift=32.")
  expect moon_shown(tab)
    == ["100 ppm", "1 per age", "16° per age", "Morion 231 cracks and 24 craters"]
  expect tab.is_visible(warning)
  tab.type("Shell drift", "32")
  expect tab.is_visible("223 cracks and 24 craters") and not tab.is_visible(warning)
}

test "a number that's unreadable or out of range gives the opening moon, and a warning" {
  set_time_limit(120s)
  tab = open_tab("/")
  opening = moon_shown(tab)
  expect not tab.is_visible(warning)
  for query in ["moon=1000000", "moon=abc", "strain=101", "impacts=13", "drift=41", "drift=%FF%Z"] {
    tab.visit("/?{query}")
    expect moon_shown(tab) == opening and tab.is_visible(warning)
  }
}

test "an empty value, a stranger's key and the largest numbers give no warning" {
  set_time_limit(120s)
  tab = open_tab("/?moon=999999&strain=0&impacts=12&drift=40")
  expect moon_shown(tab)[3] == "Aduin 0 cracks and 288 craters" and not tab.is_visible(warning)
  for query in ["moon=77&drift=", "moon=77&utm_source=x", "moon=%377#?drift=x"] {
    tab.visit("/?{query}")
    expect moon_shown(tab)[3] == "Morion 178 cracks and 96 craters" and not tab.is_visible(warning)
  }
}

test "a link's bad eras are left out, and the page says so until the link is replaced" {
  set_time_limit(120s)
  first = "/?moon=6&strain=75&impacts=4&drift=16"
  tab = open_tab("{first}&eras=9-100-1-32_5-50-2-2_12-101-0-0_15-60_20-30-0-0")
  expect tab.is_visible(warning)
  expect tab.is_visible("181 cracks and 43 craters")
  tab.click("Copy a link to this moon")
  expect (tab.copied() else "").ends_with("{first}&eras=9-100-1-32_20-30-0-0")
  tab.click("Another moon")
  wait(1s)
  expect tab.address().ends_with("&strain=75&impacts=4&drift=16&eras=9-100-1-32_20-30-0-0")
  expect not tab.is_visible(warning)
}

test "a repeated key's warning stays until the moon is changed, and comes back with Back" {
  set_time_limit(120s)
  tab = open_tab("/?moon=77&moon=78")
  expect moon_shown(tab)[3] == "Morion 178 cracks and 96 craters" and tab.is_visible(warning)
  tab.type("Age", "3")
  for control in ["Flat map", "Ages"] { tab.click(control) }
  expect tab.is_visible(warning)
  tab.type("Age", "24")
  tab.click("Locked")
  wait(1s)
  expect tab.address() == "/?moon=77&strain=72&impacts=2&drift=0"
  expect tab.is_visible("162 cracks and 48 craters") and not tab.is_visible(warning)
  tab.back()
  expect tab.is_visible("178 cracks and 96 craters") and tab.is_visible(warning)
}

test "a preset sets the forces, and another moon keeps them" {
  set_time_limit(120s)
  tab = open_tab("/")
  name = tab.texts(css(".stage h2"))
  tab.click("Battered")
  expect tab.texts(css(".stage h2")) == name
  tab.click("Another moon")
  expect tab.texts(css(".stage h2")) != name
  expect tab.texts(css("[aria-label=Forces] .reading")) == ["44 ppm", "12 per age", "10° per age"]
  expect tab.texts(css(".presets [aria-pressed=true]")) == ["Battered"]
}

test "Back returns to the moon that another one replaced" {
  set_time_limit(120s)
  tab = open_tab("/?moon=606&strain=0&impacts=7&drift=5")
  tab.click("Another moon")
  wait(1s)
  expect tab.texts(css(".stage h2")) != ["Manemar"]
  tab.back()
  expect tab.address() == "/?moon=606&strain=0&impacts=7&drift=5"
  expect tab.texts(css(".stage h2")) == ["Manemar"]
}

fn moon_shown(tab: BrowserTab) -> List<Text> {
  tab.texts(css(".stage hgroup, [aria-label=Forces] .reading"))
}

test "Back and Forward retrace every change to the moon, whichever control made it" {
  set_time_limit(120s)
  tab = open_tab("/")
  tab.type("Age", "1")
  var moons: List<List<Text>> = [moon_shown(tab)]
  controls = tab.texts(css(".presets button, .whole-moon button")).reversed()
    + tab.texts(css("[aria-label=Forces] .slider span:first-child"))
  expect controls.size >= 10

  // Each is used twice. That makes two other moons, but a preset has nothing more to change.
  for control in controls {
    for _ in 0..2 {
      if tab.attribute(control, "type") == "range" {
        tab.point_at(control, if moons.size % 2 == 0 { 20.0 } else { 240.0 }, 8.0)
        tab.pointer_down()
        tab.point_at(control, if moons.size % 2 == 0 { 70.0 } else { 220.0 }, 8.0)
        tab.pointer_up()
      } else {
        tab.press_in(control, "enter")
      }

      wait(1s)
      if moons.last() != moon_shown(tab) { moons.push(moon_shown(tab)) }
    }
  }

  expect moons.size >= 15
  for moon in moons[..moons.size - 1].reversed() {
    tab.back()
    expect moon_shown(tab) == moon
  }

  for moon in moons[1..] {
    tab.forward()
    expect moon_shown(tab) == moon
  }
}

test "the page fits a phone and a tablet" {
  set_time_limit(120s)
  tab = open_tab("/?strain=0")
  for width in [320, 390, 800, 1100] {
    tab.resize(width, 800)
    expect not tab.overflows_horizontally(css("html"))
    expect tab.bounding_box(css(".globe")).width >= 320.0
  }
}

test "no slider clips its handle, on a phone, a tablet or a desktop" {
  set_time_limit(120s)
  tab = open_tab("/?strain=0")
  for width in [390, 800, 1280] {
    tab.resize(width, 800)
    point_round_handle(tab, "Age", y: tab.bounding_box("Age").height - 10.0)
    for slider in ["Tidal strain", "Impacts", "Shell drift", "Sun on the portrait"] {
      point_round_handle(tab, slider, y: tab.bounding_box(slider).height / 2.0)
    }
  }
}

test "nothing that's done at random breaks the page" {
  set_time_limit(5m)
  tab = open_tab("/")
  tab.set_frame_rate(2)
  tab.run_random_steps(30)
}
