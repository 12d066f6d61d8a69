import test_tabs { BrowserTab, css, open_tab, wait }
import ../driving { color_on_stage, point_round_handle }

with test_tabs

test "the slider reveals any age, and the counts follow it" {
  set_time_limit(120s)
  tab = open_tab("/?strain=0&impacts=3")
  expect tab.is_visible("0 cracks and 72 craters")
  tab.type("Age", "5")
  expect tab.is_visible("0 cracks and 15 craters") and tab.texts(css(".age")) == ["Age 5 of 24"]
  expect tab.count(css(".track .future")) == 19
  expect tab.count(css(".craters[height='3']")) == 24
    and tab.count(css(".cracks[height='0']")) == 25
  tab.type("Age", "0")
  expect tab.is_visible("0 cracks and 0 craters")
}

test "playing starts over from the end, pauses, and gives way to the slider" {
  set_time_limit(120s)
  tab = open_tab("/?strain=0")
  tab.set_frame_rate(4)
  tab.click("Grow it again")
  wait(2s)
  tab.click("Pause")
  wait(5s)
  expect tab.value("Age") == "2"
  tab.click("Play")
  tab.type("Age", "23")
  wait(5s)
  expect tab.value("Age") == "23"
  tab.click("Play")
  wait(3s)
  expect tab.value("Age") == "24" and tab.is_visible("Grow it again")
}

// The moon has three craters an age, so the count shows whether all of an age is there.
fn expect_true_labels(tab: BrowserTab) {
  age = tab.value("Age").to_int() else panic("the slider has no number")
  labels = tab.texts(css(".age, .chronicle h2"))
  if tab.is_visible("0 cracks and {3 * age} craters") {
    expect labels == ["Age {age} of 24", "What happened in age {age}"]
  } else {
    expect labels == ["During age {age}", "So far in age {age}"]
  }
}

test "wherever time is stopped, the page says whether all of the age is there" {
  set_time_limit(5m)
  tab = open_tab("/?strain=0&impacts=3")
  tab.resize(390, 700)  // Small pictures are quicker to paint.
  tab.set_frame_rate(4)
  for age in [1, 9, 24] {
    for event in 1..=3 {
      tab.type("Age", "{age - 1}")
      tab.type("Age", "{age}")
      expect_true_labels(tab)
      tab.click(css(".chronicle li:nth-of-type({event}) button"))
      tab.click("Watch it happen")
      wait(3500ms)
      tab.click("Close the story")
      expect_true_labels(tab)
    }
  }

  tab.type("Age", "5")
  tab.click("Play")
  wait(750ms)
  tab.click("Pause")
  expect tab.value("Age") == "6"
  expect_true_labels(tab)
}

test "a crater of age 3 is painted from that age on" {
  set_time_limit(120s)
  tab = open_tab("/?moon=6&strain=0&impacts=2")
  tab.click("Ages")
  tab.click("Enlarge the flat map")
  for age in [2, 3, 24, 0] {
    tab.type("Age", "{age}")
    color = color_on_stage(tab, (180.0 - 157.7) / 360.0, (90.0 - 7.8) / 180.0)
    expect (color.b > 120) == (age >= 3)
  }
}

test "the handle isn't clipped at the first or the last age" {
  set_time_limit(120s)
  tab = open_tab("/?strain=0")
  point_round_handle(tab, "Age", y: tab.bounding_box("Age").height - 10.0)
}
