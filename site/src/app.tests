import test_tabs { css, open_tab, wait }
import ./driving { open_moon, point_round_handle }

with test_tabs

test "the page paints a lit globe in dark space" {
  set_time_limit(120s)
  tab = open_moon()
  expect tab.color_at(css(".globe"), 250.0, 300.0).r > 100
  expect tab.color_at(css(".globe"), 5.0, 500.0).r < 30
}

test "the sliders are kept in the address, and outlast a reload" {
  set_time_limit(120s)
  tab = open_tab("/?moon=12")
  tab.type("Tidal strain", "40")
  tab.type("Impacts", "9")
  tab.type("Shell drift", "3")
  wait(300ms)
  expect tab.address() == "/?moon=12&strain=40&impacts=9&drift=3"
  tab.reload()
  expect tab.texts(css("[aria-label=Forces] .reading")) == ["40 ppm", "9 per age", "3° per age"]
  expect tab.is_visible("Too weak: the ice holds up to 40 ppm.")
}

test "a mangled link keeps the parts that make sense" {
  set_time_limit(120s)
  tab = open_tab("/?moon=-4&strain=101&impacts=lots&drift=40")
  expect tab.texts(css("[aria-label=Forces] .reading")) == ["75 ppm", "4 per age", "40° per age"]
}

test "a preset sets the forces, and another moon keeps them" {
  set_time_limit(120s)
  tab = open_tab("/")
  name = tab.texts(css(".stage h2"))
  tab.click("Battered")
  expect tab.texts(css(".stage h2")) == name
  tab.click("Another moon")
  expect tab.texts(css(".stage h2")) != name
  expect tab.texts(css("[aria-label=Forces] .reading")) == ["44 ppm", "12 per age", "10° per age"]
  expect tab.texts(css(".presets [aria-pressed=true]")) == ["Battered"]
}

test "Back returns to the moon that another one replaced" {
  set_time_limit(120s)
  tab = open_tab("/?moon=606&strain=0&impacts=7&drift=5")
  tab.click("Another moon")
  wait(1s)
  expect tab.texts(css(".stage h2")) != ["Manemar"]
  tab.back()
  expect tab.address() == "/?moon=606&strain=0&impacts=7&drift=5"
  expect tab.texts(css(".stage h2")) == ["Manemar"]
}

test "the page fits a phone and a tablet" {
  set_time_limit(120s)
  tab = open_tab("/?strain=0")
  for width in [320, 390, 800, 1100] {
    tab.resize(width, 800)
    expect not tab.overflows_horizontally(css("html"))
    expect tab.bounding_box(css(".globe")).width >= 320.0
  }
}

test "no slider clips its handle, on a phone, a tablet or a desktop" {
  set_time_limit(120s)
  tab = open_tab("/?strain=0")
  for width in [390, 800, 1280] {
    tab.resize(width, 800)
    point_round_handle(tab, "Age", y: tab.bounding_box("Age").height - 10.0)
    for slider in ["Tidal strain", "Impacts", "Shell drift", "Sun on the portrait"] {
      point_round_handle(tab, slider, y: tab.bounding_box(slider).height / 2.0)
    }
  }
}

test "nothing that's done at random breaks the page" {
  set_time_limit(5m)
  tab = open_tab("/")
  tab.set_frame_rate(2)
  tab.run_random_steps(30)
}
