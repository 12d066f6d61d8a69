// Steps that the page tests share.
import test_tabs { BrowserTab, becomes_true, css, open_tab }

pub fn open_moon(address: Str = "/") -> BrowserTab {
  tab = open_tab(address)
  settle(tab)
  tab
}

// Waits until every picture is sharp.
pub fn settle(tab: BrowserTab) {
  expect becomes_true(5s, () => tab.count(css("canvas[aria-busy=true]")) == 0)
}
