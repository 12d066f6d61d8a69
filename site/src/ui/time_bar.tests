import test_tabs { BrowserTab, css, open_blank_tab, open_tab, wait }
import ../driving { color_on_stage, point_round_handle }

with test_tabs

test "the slider reveals any age, and the counts follow it" {
  set_time_limit(120s)
  tab = open_tab("/?strain=0&impacts=3")
  expect tab.is_visible("0 cracks and 72 craters")
  tab.type("Age", "5")
  expect tab.is_visible("0 cracks and 15 craters") and tab.texts(css(".age")) == ["Age 5 of 24"]
  expect tab.count(css(".track .future")) == 19
  expect tab.count(css(".craters[height='3']")) == 24
    and tab.count(css(".cracks[height='0']")) == 25
  tab.type("Age", "0")
  expect tab.is_visible("0 cracks and 0 craters")
}

test "playing starts over from the end, pauses, and gives way to the slider" {
  set_time_limit(120s)
  tab = open_tab("/?strain=0")
  tab.set_frame_rate(4)
  tab.click("Grow it again")
  wait(2s)
  tab.click("Pause")
  wait(5s)
  expect tab.value("Age") == "2"
  tab.click("Play")
  tab.type("Age", "23")
  wait(5s)
  expect tab.value("Age") == "23"
  tab.click("Play")
  wait(3s)
  expect tab.value("Age") == "24" and tab.is_visible("Grow it again")
}

// The moon has three craters an age, so the count shows whether all of an age is there.
fn expect_true_labels(tab: BrowserTab) {
  age = tab.value("Age").to_int() else panic("the slider has no number")
  labels = tab.texts(css(".age, .chronicle h2"))
  if tab.is_visible("0 cracks and {3 * age} craters") {
    expect labels == ["Age {age} of 24", "What happened in age {age}"]
  } else {
    expect labels == ["During age {age}", "So far in age {age}"]
  }
}

test "wherever time is stopped, the page says whether all of the age is there" {
  set_time_limit(5m)
  tab = open_tab("/?strain=0&impacts=3")
  tab.resize(390, 700)  // Small pictures are quicker to paint.
  tab.set_frame_rate(4)
  for age in [1, 9, 24] {
    for event in 1..=3 {
      tab.type("Age", "{age - 1}")
      tab.type("Age", "{age}")
      expect_true_labels(tab)
      tab.click(css(".chronicle li:nth-of-type({event}) button"))
      tab.click("Watch it happen")
      wait(3500ms)
      tab.click("Close the story")
      expect_true_labels(tab)
    }
  }

  tab.type("Age", "5")
  tab.click("Play")
  wait(750ms)
  tab.click("Pause")
  expect tab.value("Age") == "6"
  expect_true_labels(tab)
}

fn time_shown(tab: BrowserTab) -> List<Text> { tab.texts(css(".stage hgroup p, .age")) }

// How far along the slider an age is.
fn slider_x(tab: BrowserTab, age: Int) -> F64 {
  8.0 + (tab.bounding_box("Age").width - 16.0) * F64(age) / 24.0
}

// The handle is 10 pixels from the slider's bottom, and the chart's bars are above that.
fn click_slider(tab: BrowserTab, age: Int, from_bottom: F64 = 10.0) {
  tab.point_at("Age", slider_x(tab, age), tab.bounding_box("Age").height - from_bottom)
  tab.pointer_down()
  tab.pointer_up()
}

test "End or a click finishes age 24 after Idian Ridge is watched, and the focus alone doesn't" {
  set_time_limit(120s)
  tab = open_tab("/")
  tab.set_frame_rate(2)
  tab.click(css(".chronicle button", showing: "Idian Ridge"))
  tab.click("Watch it happen")
  wait(6s)
  tab.press_in(css(".era-strip button"), "tab")
  expect tab.is_focused("Age") and time_shown(tab) == ["186 cracks and 92 craters", "During age 24"]
  if each(true, false) { tab.press("end") } else { click_slider(tab, 24) }
  expect time_shown(tab) == ["193 cracks and 96 craters", "Age 24 of 24"]
}

test "a click on the slider finishes the age that's paused" {
  set_time_limit(120s)
  tab = open_tab("/")
  tab.set_frame_rate(4)
  tab.type("Age", "8")
  tab.click("Play")
  wait(750ms)
  tab.click("Pause")
  expect tab.texts(css(".age")) == ["During age 9"]
  click_slider(tab, 9)
  expect time_shown(tab) == ["80 cracks and 36 craters", "Age 9 of 24"]
}

type Gesture = click | click_bar | tap | drag | swipe | key(Text)

// The gesture is at the age `to`, unless it's a key. A drag begins at the age that's shown.
fn use_slider(tab: BrowserTab, gesture: Gesture, from: Int, to: Int) {
  y = tab.bounding_box("Age").height - 10.0
  match gesture {
    :click => click_slider(tab, to)
    :click_bar => click_slider(tab, to, from_bottom: 40.0)
    :tap => {
      tab.finger_down("Age", slider_x(tab, to), y)
      tab.finger_up()
    }
    :drag => {
      tab.point_at("Age", slider_x(tab, from), y)
      tab.pointer_down()
      tab.point_at("Age", slider_x(tab, to) + 4.0, y)
      tab.pointer_up()
    }
    :swipe => {
      tab.finger_down("Age", slider_x(tab, from), y)
      tab.finger_move("Age", slider_x(tab, to) + if to == 24 { 22.0 } else { 4.0 }, y)
      tab.finger_up()
    }
    :key(name) => tab.press_in("Age", name)
  }
}

fn play_into(tab: BrowserTab, age: Int) {
  tab.type("Age", "{age - 1}")
  tab.click("Play")
  wait(500ms)
  expect tab.texts(css(".age")) == ["During age {age}"]
}

test "however the slider is sent to an age, paused or playing, that age is shown finished" {
  set_time_limit(5m)
  tab = open_tab("/?strain=0&impacts=3")
  tab.resize(390, 800)
  tab.set_frame_rate(4)
  is_paused = each(true, false)
  var moves: List<(Gesture, Int, Int)> = [(:key("end"), 9, 24), (:key("right"), 9, 10)]
  moves.extend([(:key("left"), 9, 8), (:key("home"), 9, 0)])
  for name in ["end", "shift+end", "right", "up", "pageup"] { moves.push((:key(name), 24, 24)) }
  for gesture in [Gesture.click, :click_bar, :tap, :drag, :swipe] {
    moves.extend([(gesture, 9, 9), (gesture, 24, 24), (gesture, 9, 15)])
  }

  var unfinished = List<(Gesture, Int, Int)>()
  for (gesture, from, to) in moves {
    play_into(tab, from)
    if is_paused { tab.click("Pause") }
    use_slider(tab, gesture, from, to)
    is_finished = time_shown(tab) == ["0 cracks and {3 * to} craters", "Age {to} of 24"]
    if not is_finished or tab.is_visible("Pause") { unfinished.push((gesture, from, to)) }
  }

  expect unfinished == []
}

test "hovering, tabbing or scrolling past the slider leaves an age unfinished" {
  set_time_limit(120s)
  tab = open_tab("/?strain=0&impacts=3")
  tab.resize(390, 800)
  tab.set_frame_rate(4)
  play_into(tab, 9)
  tab.click("Pause")
  tab.hover("Age")
  for key in ["tab", "shift+tab", "a"] { tab.press_in("Age", key) }
  tab.finger_down("Age", slider_x(tab, 9), 10.0)
  tab.finger_move("Age", slider_x(tab, 9), -100.0)
  tab.finger_up()
  expect tab.texts(css(".age")) == ["During age 9"]
}

test "a crater of age 3 is painted from that age on" {
  set_time_limit(120s)
  tab = open_tab("/?moon=6&strain=0&impacts=2")
  tab.click("Ages")
  tab.click("Enlarge the flat map")
  for age in [2, 3, 24, 0] {
    tab.type("Age", "{age}")
    color = color_on_stage(tab, (180.0 - 157.7) / 360.0, (90.0 - 7.8) / 180.0)
    expect (color.b > 120) == (age >= 3)
  }
}

test "the handle isn't clipped at the first or the last age" {
  set_time_limit(120s)
  tab = open_tab("/?strain=0")
  point_round_handle(tab, "Age", y: tab.bounding_box("Age").height - 10.0)
}

const six_eras = "/?eras=2-75-4-16_3-75-4-16_4-75-4-16_5-75-4-16_24-75-4-16"

test "each era lies over its own ages' bars, and overlaps nothing" {
  set_time_limit(120s)
  tab = open_tab(six_eras)
  for width in [320, 390, 800, 1100, 1280] {
    tab.resize(width, 844)
    expect not tab.overflows_horizontally(css("html"))
    (eras, bars) = (
      tab.bounding_boxes(css(".era-strip button")),
      tab.bounding_boxes(css(".craters:not([height='0'])")),
    )
    others = [css(".chart-key"), css(".age"), "Grow it again", "Age"].map(
      target => tab.bounding_box(target)
    )
    for i, (first, last) in [(1, 1), (2, 2), (3, 3), (4, 4), (5, 23), (24, 24)] {
      era = eras[i]
      expect era.x < bars[first - 1].x
        and bars[last - 1].x + bars[last - 1].width < era.x + era.width
      expect i == 0 or eras[i - 1].x + eras[i - 1].width < era.x + 0.1
      expect others.all(other => not other.overlaps(era))
      expect not tab.overflows_horizontally(css(".era-strip button:nth-of-type({i + 1})"))
    }
  }
}

test "on a phone, a touch or a key selects an era on the chart and marks it, at the same age" {
  set_time_limit(120s)
  tab = open_blank_tab()
  tab.add_touch_screen()
  tab.resize(390, 844)
  tab.visit(six_eras)
  tab.type("Age", "7")
  expect tab.texts(css(".era-strip span")) == ["1", "2", "3", "4", "5–23", "24"]
  for by_touch in [true, false] {
    for i, title in ["Age 1", "Age 2", "Age 3", "Age 4", "Ages 5 to 23", "Age 24"] {
      button = css(".era-strip button:nth-of-type({i + 1})")
      if by_touch { tab.tap(button) } else { tab.press_in(button, "enter") }
      expect tab.texts(css(".eras h2")) == [title] and tab.value("Age") == "7"
      expect tab.name_of(css(".era-strip [aria-pressed=true]")) == title
      (era, shade) = (tab.bounding_box(button), tab.bounding_box(css(".selected-era")))
      expect shade.x.is_near(era.x, 0.5) and shade.width.is_near(era.width, 0.5)
    }
  }
}

test "the chart's key names its two colors" {
  set_time_limit(120s)
  tab = open_tab("/")
  expect tab.texts(css(".chart-key span")) == ["Cracks", "Craters"]
}
