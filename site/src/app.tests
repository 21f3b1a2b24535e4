import test_tabs { css }
import ./browsing { open, turn }

with test_tabs

test "the page opens on a map with three trails, which regrow when the grade changes" {
  tab = open("/")
  expect tab.count(css(".trail")) == 3
  before = tab.attribute(css(".trail[data-to=summit]"), "d")
  turn(tab, "Steepest grade", 30)
  expect tab.attribute(css(".trail[data-to=summit]"), "d") != before
}
