import test_tabs { BrowserTab, css }
import ./browsing { finger, open_plan, turn }
import ./rules/plan { Plan }
import ./rules/stops { Stop }

with test_tabs

// The stops at the ends of the trails that are picked out.
fn picked(tab: BrowserTab) -> List<Stop> {
  Stop.all.filter(stop => tab.count(css(".picked .trail[data-to={stop.name}]")) == 1)
}

fn bright_numbers(tab: BrowserTab) -> Text {
  tab.texts(css(".leg-number:not(.faded) text")).join(" ")
}

fn row(number: Int, part: Str) -> Text { css(".logbook tbody tr:nth-child({number}) {part}") }

fn tap_far_end(tab: BrowserTab, number: Int) {
  box = tab.bounding_box(row(number, ""))
  tab.finger_down(row(number, ""), box.width - 10.0, box.height - 10.0)
  tab.finger_up()
}

test "pointing at a finger or a row picks out its legs alone, until the pointer leaves" {
  set_time_limit(2m)
  tab = open_plan(Plan { grade: 8, ending: :direct_way })
  tab.hover(finger("lake", "summit"))
  expect picked(tab) == [:trailhead, :lake] and bright_numbers(tab) == "1 4"
  expect tab.count(css(".casing.picked")) == 2
  tab.point_at(row(3, ""), 500.0, 10.0)
  expect picked(tab) == [:summit] and bright_numbers(tab) == "3"
  tab.hover(css("h1"))
  expect picked(tab) == [] and bright_numbers(tab) == "1 2 3 4"
}

test "a tap keeps the legs picked out, until another tap moves or ends that" {
  set_time_limit(2m)
  tab = open_plan(Plan {})
  tab.resize(each(390, 1280), 800)
  tab.tap(finger("trailhead", "hut"))
  tab.tap(css("h1"))
  expect picked(tab) == [:lake, :hut] and tab.count(css("[aria-pressed=true]")) == 1
  tap_far_end(tab, 3)
  expect picked(tab) == [:summit] and tab.count(css("[aria-pressed=true]")) == 1
  tap_far_end(tab, 3)
  expect picked(tab) == [] and tab.count(css("[aria-pressed=true]")) == 0
}

test "the focus picks out legs, and Enter keeps them" {
  tab = open_plan(Plan {})
  tab.focus(finger("summit", "trailhead"))
  expect picked(tab) == [:lake, :hut, :summit]
  tab.focus(row(1, "button"))
  tab.press("tab")
  expect picked(tab) == [:hut]
  tab.focus("Another mountain")
  expect picked(tab) == []

  tab.press_in(row(3, "button"), "enter")
  tab.focus("Another mountain")
  expect picked(tab) == [:summit]
}

test "a row of the same way back picks out the trail that it retraces, under its own number" {
  tab = open_plan(Plan { ending: :same_way })
  outward = tab.attribute(css(".leg-number[data-leg='1'] .arrow"), "transform") else ""
  tab.hover(row(6, "button"))
  expect picked(tab) == [:lake] and bright_numbers(tab) == "6"
  homeward = tab.attribute(css(".leg-number[data-leg='6'] .arrow"), "transform") else ""
  expect (degrees(homeward) - degrees(outward)).is_near(180.0, 0.01)
}

fn degrees(transform: Str) -> F64 {
  transform.replace("rotate(", "").replace(")", "").to_float() else panic("that isn't a rotation")
}

test "a change of plan lets go of the legs" {
  tab = open_plan(Plan {})
  tab.click(finger("trailhead", "summit"))
  expect picked(tab).size == 3
  turn(tab, "Steepest grade", 30)
  expect picked(tab) == [] and tab.count(css(".picking")) == 0
}
