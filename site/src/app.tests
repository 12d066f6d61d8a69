import test_tabs { becomes_true, css, open_tab }

test "the page paints a lit globe in dark space" with test_tabs {
  tab = open_tab("/")
  expect becomes_true(5s, () => tab.count(css("canvas[aria-busy=true]")) == 0)
  expect tab.color_at(css("canvas:first-child"), 500.0, 300.0).r > 100
  expect tab.color_at(css("canvas:first-child"), 5.0, 5.0).r < 30
}
