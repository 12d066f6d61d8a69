import test_tabs { BrowserTab, becomes_true, css, open_tab, role, wait }
import ../driving { is_marked, open_cratered_moon, start_era, story_heading }
import ../moon/fate { fate_of }
import ../moon/history { History }
import ../moon/recipe { Forces, Preset, Recipe }
import ../moon/samples { changed_from, steady }
import ../moon/survey { has_remnant }
import ../moon/tide { Tide }

with test_tabs

test "an event in the list opens its story, and the globe turns to mark it" {
  set_time_limit(120s)
  tab = open_cratered_moon()
  expect tab.texts(css(".chronicle li"))
    == ["5 Galos Crater 213 km wide", "6 Isan Crater 117 km wide"]
  tab.click("5 Galos Crater 213 km wide")
  expect tab.texts(css(".chronicle p"))
    == ["Event 5 of 48, in age 3", "A comet struck at 8°N 158°W, and dug a bowl 213 km wide."]
  wait(1s)

  // The globe's radius is 0.45 of the stage's width, so the crater's is 0.032.
  expect is_marked(tab, 0.472, 0.5)
    and is_marked(tab, 0.528, 0.5)
    and not is_marked(tab, 0.536, 0.5)
  tab.press("escape")
  expect tab.is_visible("What happened in age 3") and not is_marked(tab, 0.5, 0.5)
}

test "watching an event goes back to it and stops there, even if it's asked for twice" {
  set_time_limit(120s)
  tab = open_cratered_moon()
  tab.click("5 Galos Crater 213 km wide")
  tab.type("Age", "20")
  tab.click("Watch it happen")
  tab.click("Watch it happen")
  wait(5s)
  expect tab.is_visible("0 cracks and 5 craters") and tab.is_visible("Play")
  expect tab.texts(css(".chronicle h2")) == ["Galos Crater"]
}

test "a story closes before its event, and on another moon" {
  set_time_limit(120s)
  tab = open_cratered_moon()
  tab.click("5 Galos Crater 213 km wide")
  tab.type("Age", "0")
  expect tab.texts(css(".chronicle h2")) == ["The unmarked shell"]
  tab.type("Age", "9")
  expect tab.texts(css(".chronicle h2")) == ["Galos Crater"]
  tab.type("Impacts", "3")
  expect tab.texts(css(".chronicle h2")) == ["What happened in age 9"]
  tab.type("Impacts", "0")
  expect tab.has_text(css(".chronicle"), "A quiet age.")
}

test "an old crack lists the younger ones that cross it, and the counts match the history" {
  set_time_limit(120s)
  events = History.grow(steady(impacts: 0)).events
  tab = open_tab("/?impacts=0")
  tab.type("Age", "1")
  in_first_age = events.count(event => event.age == 1)
  expect tab.count(css(".chronicle li")) == in_first_age
  expect tab.attribute(css(".track g:nth-of-type(2) .cracks"), "height") == "{in_first_age}"
  tab.click(css(".chronicle li:nth-of-type(2) button"))
  tab.type("Age", "24")
  expect tab.is_visible("{events.size} cracks and 0 craters") and tab.is_visible("Crossed since by")
  crossers = fate_of(steady(impacts: 0), 1).crossers
  expect tab.texts(css(".chronicle .turn")) == crossers.map(index => "{index + 1}")
}

test "on a phone, picking an event brings the moon back into view" {
  set_time_limit(120s)
  tab = open_cratered_moon()
  tab.resize(390, 700)
  tab.click("5 Galos Crater 213 km wide")
  wait(1s)
  expect tab.bounding_box(css(".stage")).y > -1.0
}

test "the band that's painted is the one whose story is told" {
  set_time_limit(120s)
  tab = open_tab("/")
  tab.set_frame_rate(4)
  tab.click(css(".chronicle button", showing: "Aduin Band"))
  wait(1s)
  expect is_marked(tab, 0.5, 0.5)
  strain = Tide.during(Recipe {}, 24).stretch_at(History.grow(Recipe {}).events[281].origin())
  expect tab.has_text(css(".chronicle"), "by {strain.amount.ceil()} ppm, past its strength of 40.")
}

// Opens a story on moon 6, from the list of the age that the scar was made in.
fn open_story(name: Str, age: Int, forces: Str = "strain=75&impacts=4&drift=16") -> BrowserTab {
  tab = open_tab("/?moon=6&{forces}")
  tab.set_frame_rate(4)
  tab.type("Age", "{age}")
  tab.click(css(".chronicle button", showing: name))
  tab
}

// The numbers of the events that the story lists under a heading.
fn listed_under(tab: BrowserTab, heading: Str) -> List<Int> {
  position = tab.texts(css(".chronicle h3")).find(heading) else return []
  tab.texts(css(".chronicle ol:nth-of-type({position + 1}) .turn"))
    .map(number => number.to_int() else panic("an entry has no number"))
}

test "a crack over a buried crater is in the story of the crater that buried it" {
  set_time_limit(120s)
  amion = open_story("Amion Crater", 17)
  amion.type("Age", "24")
  expect not amion.is_visible("Crossed since by")
  amion.close()

  elion = open_story("Elion Crater", 22)
  elion.type("Age", "24")
  expect listed_under(elion, "Crossed since by") == [281, 286]
}

test "a band lists the cracks that cut its own ground, up to the time shown" {
  set_time_limit(120s)
  tab = open_story("Agon Band", 1)
  tab.type("Age", "24")
  expect listed_under(tab, "Crossed since by") == [73, 139, 154, 202, 217, 219, 234, 240, 267]
  tab.type("Age", "17")
  expect listed_under(tab, "Crossed since by") == [73, 139, 154, 202]
}

test "a band lists a crack that runs along it" {
  set_time_limit(120s)
  tab = open_story("Eryr Band", 2)
  tab.type("Age", "24")
  expect tab.texts(css(".chronicle li")).last() == "284 Coros Ridge age 24"
  expect not listed_under(tab, "Crossed since by").has(110)
}

test "a crater is called wiped out from the age in which the last of it went" {
  set_time_limit(120s)
  tab = open_story("Amion Crater", 17)
  wait(1s)
  for age in [22, 24] {
    tab.type("Age", "{age}")
    expect tab.texts(css(".chronicle p"))[2..] == ["Nothing of it is left."]
    expect tab.texts(css(".chronicle h3")) == ["Wiped out by"]
    expect tab.texts(css(".chronicle li")) == ["260 Elion Crater age 22"]
    expect not is_marked(tab, 0.5, 0.5)
  }

  tab.type("Age", "21")
  expect is_marked(tab, 0.5, 0.5)
  expect not tab.is_visible("Nothing of it is left.") and tab.count(css(".chronicle h3")) == 0
  expect tab.has_text(css(".chronicle"), "Younger cracks have since moved that spot")
}

test "the crater that wiped a scar out opens its own story" {
  set_time_limit(120s)
  tab = open_story("Cadedd Crater", 6)
  tab.type("Age", "24")
  expect listed_under(tab, "Wiped out by") == [165]
  expect not listed_under(tab, "Crossed since by").has(252)
  tab.click(css(".chronicle button", showing: "Saraine Crater"))
  expect tab.texts(css(".chronicle h2")) == ["Saraine Crater"]
  expect tab.texts(css(".chronicle h3")) == ["Crossed since by"]
  expect listed_under(tab, "Crossed since by") == [206, 252]
}

test "a battered moon's oldest stories agree with a survey of what's left" {
  set_time_limit(120s)
  events = History.grow(steady(seed: 4, strain: 50, impacts: 12)).events
  tab = open_tab("/?moon=4&strain=50&impacts=12")
  tab.set_frame_rate(4)
  var wiped_count = 0
  for index in 0..events.count(event => event.age == 1) {
    tab.type("Age", "1")
    tab.click(css(".chronicle li:nth-of-type({index + 1}) button"))
    tab.type("Age", "24")
    is_wiped = not has_remnant(events, index)
    wipers = listed_under(tab, "Wiped out by")
    expect tab.is_visible("Nothing of it is left.") == is_wiped
    expect wipers.size == if is_wiped { 1 } else { 0 }
    for number in wipers {
      expect has_remnant(events[..number - 1], index) and not has_remnant(events[..number], index)
    }

    wiped_count += wipers.size
    tab.click("Close the story")
  }

  expect wiped_count > 0
}

test "a story opens at its name, however far down the last one was read" {
  set_time_limit(120s)
  tab = open_tab("/?moon=606&strain=100&impacts=12&drift=40")
  tab.resize(1280, 560)
  tab.set_frame_rate(4)
  tab.type("Age", "1")
  tab.click(css(".chronicle button", showing: "Belina Band"))
  tab.type("Age", "24")
  tab.scroll_by(css(".notebook"), 0.0, 400.0)
  wait(1s)
  expect tab.bounding_box(css(".chronicle h2")).y < 0.0
  tab.click(css(".chronicle button", showing: "Peloch Band"))
  expect tab.bounding_box(css(".chronicle h2")).y >= 0.0
}

// What the story says after it has told how its scar began.
fn sequel(tab: BrowserTab) -> List<Text> { tab.texts(css(".chronicle > p:not(:first-of-type)")) }

fn expect_buried_by(tab: BrowserTab, entry: Str) {
  expect sequel(tab) == ["A crater has since buried that spot."]
  expect tab.texts(css(".chronicle h3")).first() == "Spot buried by"
  expect tab.texts(css(".chronicle ol:nth-of-type(1) li")) == [entry]
}

test "a ridge whose spot was dug out names the crater, and doesn't say that the spot moved" {
  set_time_limit(120s)
  tab = open_story("Brael Ridge", 1)
  for age in [24, 2] {
    tab.type("Age", "{age}")
    expect_buried_by(tab, "28 Calis Crater age 2")
  }

  tab.type("Age", "24")
  expect tab.texts(css(".chronicle h3")) == ["Spot buried by", "Crossed since by"]
  expect listed_under(tab, "Crossed since by") == [219, 234]
  tab.click("28 Calis Crater age 2")
  expect tab.texts(css(".chronicle h2")) == ["Calis Crater"]
}

test "a spot is buried partway through a crater's growth, and not as soon as the comet lands" {
  set_time_limit(120s)
  tab = open_story("Brael Ridge", 1)
  tab.set_frame_rate(40)
  tab.click("Play")

  // Calis is the seventh crater, and reaches the spot at about two thirds of its size.
  expect becomes_true(2s, () => tab.is_visible("21 cracks and 7 craters"))
  expect sequel(tab).is_empty() and not tab.is_visible("Spot buried by")
  expect becomes_true(1s, () => tab.is_visible("Spot buried by"))
  expect tab.is_visible("21 cracks and 7 craters")
  expect_buried_by(tab, "28 Calis Crater age 2")
}

fn expect_moved(tab: BrowserTab, km: Int) {
  expect sequel(tab) == ["Younger cracks have since moved that spot {km} km."]
  expect not tab.is_visible("Spot buried by")
}

test "a spot's journey is told until the age in which it's buried" {
  set_time_limit(120s)
  tab = open_story("Cadoch Band", 3)
  tab.type("Age", "16")
  expect_buried_by(tab, "198 Saros Crater age 16")
  tab.type("Age", "15")
  expect_moved(tab, 34)
}

test "a later crater on the same ground doesn't replace the one that buried a spot" {
  set_time_limit(120s)
  tab = open_story("Beluna Ridge", 4)
  tab.type("Age", "24")
  expect_buried_by(tab, "75 Ulis Crater age 6")
}

test "a spot that never moved is still said to be buried" {
  set_time_limit(120s)
  tab = open_story("Nerach Ridge", 19)
  tab.type("Age", "22")
  expect sequel(tab).is_empty()
  tab.type("Age", "24")
  expect_buried_by(tab, "274 Agys Crater age 23")
}

test "cracks can carry a spot clear of a crater, or under one" {
  set_time_limit(120s)
  valara = open_story("Valara Ridge", 8)
  valara.type("Age", "24")
  expect_moved(valara, 36)
  valara.close()

  yneth = open_story("Yneth Band", 8, forces: "strain=100&impacts=12&drift=40")
  yneth.type("Age", "24")
  expect_buried_by(yneth, "445 Pelic Crater age 21")
}

test "a scar that's wiped out no longer says what buried its spot" {
  set_time_limit(120s)
  tab = open_story("Neros Crater", 6, forces: "strain=44&impacts=12&drift=10")
  tab.type("Age", "12")
  expect_buried_by(tab, "113 Idara Crater age 10")
  tab.type("Age", "13")
  expect sequel(tab) == ["Nothing of it is left."] and not tab.is_visible("Spot buried by")
  expect tab.texts(css(".chronicle h3")).first() == "Wiped out by"
  expect tab.texts(css(".chronicle ol:nth-of-type(1) li")) == ["155 Lireda Crater age 13"]
}

test "a story stays open and up to date while only later ages change" {
  set_time_limit(120s)
  tab = open_story("Cadoch Band", 3)
  tab.type("Age", "24")
  expect_buried_by(tab, "198 Saros Crater age 16")
  start_era(tab, 16)
  tab.type("Impacts", "0")
  expect tab.texts(css(".chronicle h2")) == ["Cadoch Band"]
  expect tab.is_visible("193 cracks and 60 craters") and tab.is_visible("Event 36 of 253, in age 3")
  expect_moved(tab, 46)
  crossers = fate_of(changed_from(Recipe {}, 16, Forces { impacts: 0 }), 35).crossers
  expect crossers != fate_of(Recipe {}, 35).crossers
  expect listed_under(tab, "Crossed since by") == crossers.map(index => index + 1)

  wait(1s)
  tab.back()
  expect_buried_by(tab, "198 Saros Crater age 16")
  tab.click("1–15")
  tab.type("Tidal strain", "76")
  expect tab.texts(css(".chronicle h2")) == ["What happened in age 24"]
}

test "a story closes just when the moon's number changes, or the forces of its age or before" {
  set_time_limit(120s)
  tab = open_story("Cadoch Band", 3)
  start_era(tab, 2)
  tab.click("Remove this era")
  start_era(tab, 5)
  tab.click("Battered")
  tab.type("Era starts at", "4")
  expect tab.texts(css(".chronicle h2")) == ["Cadoch Band"]
  if each(true, false) { tab.type("Era starts at", "3") } else { tab.click("Another moon") }
  expect tab.texts(css(".chronicle h2")) == ["What happened in age 3"]
}

test "Back opens a story again that a change of the strain had closed" {
  set_time_limit(120s)
  tab = open_story("Cadoch Band", 3)
  tab.type("Age", "24")
  tab.type("Tidal strain", "76")
  expect story_heading(tab) == "" and tab.is_visible("197 cracks and 96 craters")
  wait(1s)
  tab.back()
  expect story_heading(tab) == "Cadoch Band Event 36 of 289, in age 3"
  expect_buried_by(tab, "198 Saros Crater age 16")
}

test "a story gives its own age's tide, whichever era is selected" {
  set_time_limit(120s)
  tab = open_story("Adera Ridge", 13, forces: "strain=44&impacts=12&drift=10&eras=13-100-1-32")
  recipe = changed_from(steady(strain: 44, impacts: 12, drift: 10), 13, Preset.shattered.forces())
  strain = Tide.during(recipe, 13).stretch_at(History.grow(recipe).events[149].origin()).amount
  expect strain > 44.0
  for era in ["1–12", "13–24"] {
    tab.click(css(".eras [role=tab]", text: era))
    expect tab.has_text(css(".chronicle"), "by {strain.ceil()} ppm, past its strength of 40.")
  }
}

test "Escape closes the menu for a new era, and leaves the story open" {
  set_time_limit(120s)
  tab = open_story("Cadoch Band", 3)
  tab.click("New era")
  expect tab.is_visible(role(:menu))
  tab.press("escape")
  expect not tab.is_visible(role(:menu)) and tab.texts(css(".chronicle h2")) == ["Cadoch Band"]
}
