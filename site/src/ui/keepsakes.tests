import test_tabs { becomes_true, open_tab, wait }

with test_tabs

// A PNG's header has its width and height at these offsets.
fn size_of(png: [u8]) -> (Int, Int) { (Int(png.be32(16) else 0), Int(png.be32(20) else 0)) }

test "the portrait is saved once, as it was when the button was pressed" {
  set_time_limit(120s)
  tab = open_tab("/")
  tab.click("Save the portrait")
  tab.click("Save the portrait")
  tab.type("Age", "3")
  expect becomes_true(30s, () => tab.downloads().size > 0)
  wait(1s)
  expect tab.downloads().map(file => file.name) == ["sarus-age-24-globe.png"]
  expect size_of(tab.downloads()[0].body) == (2048, 2048)
}

test "the map is saved at the age that's shown" {
  set_time_limit(120s)
  tab = open_tab("/")
  tab.type("Age", "2")
  tab.click("Save the flat map")
  expect becomes_true(30s, () => tab.downloads().size > 0)
  file = tab.downloads()[0]
  expect file.name == "sarus-age-2-map.png" and size_of(file.body) == (4096, 2048)
}

test "a link that's copied straight after a change has that change" {
  set_time_limit(120s)
  tab = open_tab("/")
  tab.type("Impacts", "11")
  tab.click("Copy a link to this moon")
  expect (tab.copied() else "").ends_with("/?moon=6&strain=75&impacts=11&drift=16")
}

test "the saved portrait is the same whichever picture is on the stage" {
  set_time_limit(120s)
  tab = open_tab("/?strain=0")
  tab.click("Save the portrait")
  expect becomes_true(30s, () => tab.downloads().size == 1)
  tab.click("Enlarge the flat map")
  tab.click("Save the portrait")
  expect becomes_true(30s, () => tab.downloads().size == 2)
  files = tab.downloads()
  expect files[0] == files[1]
}
