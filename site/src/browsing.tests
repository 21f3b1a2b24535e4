// Steps that the page tests share.
import test_tabs { BrowserTab, becomes_true, css, open_tab }

pub fn settle(tab: BrowserTab) {
  expect becomes_true(30s, () => tab.count(css(".surveying")) == 0)
}

pub fn open(address: Str) -> BrowserTab {
  tab = open_tab(address)
  settle(tab)
  tab
}

pub fn turn(tab: BrowserTab, dial: Str, setting: Int) {
  tab.type(dial, "{setting}")
  settle(tab)
}
