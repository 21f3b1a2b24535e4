import test_tabs { BrowserTab, css, wait }
import ../browsing { click_and_settle, column, open, open_plan, settle, totals, turn }
import ../rules/grid { Point }

with test_tabs

fn listed(tab: BrowserTab) -> Text {
  settle(tab)
  tab.texts(css(".choice")).join(" ")
}

fn is_automatic(tab: BrowserTab) -> Bool {
  tab.attribute("Automatic order", "aria-disabled") == "true"
}

fn move_by_keys(tab: BrowserTab, stop: Str, arrows: Str) {
  tab.press_in("Move {stop}", "space")
  for key in arrows.split(' ') { tab.press(key) }
  tab.press("space")
  settle(tab)
}

test "the opening walk visits all three stops, in the automatic order" {
  tab = open("/")
  expect listed(tab) == "Lake Hut Summit" and is_automatic(tab)
  expect Stop.all[1..].all(stop => tab.is_checked("Visit the {stop.name}"))
  expect tab.is_checked("One way") and totals(tab) == ("5.56 km", "2 h 45 min")

  tab.click("Automatic order")
  expect tab.address() == "/"
}

test "a skipped hut keeps its place in the list, and has no leg, post, finger or mark" {
  set_time_limit(2m)
  tab = open_plan(Plan { grade: 8 })
  click_and_settle(tab, "Visit the hut")
  expect listed(tab) == "Lake Hut Summit" and is_automatic(tab)
  expect column(tab, 1) == ["1. Trailhead → Lake", "2. Lake → Summit"]
  expect column(tab, 2) == ["3.46 km", "8.41 km"] and totals(tab) == ("11.87 km", "4 h 35 min")
  expect tab.count(css(".post")) == 3 and not tab.has_text(css(".posts"), "Hut")
  expect tab.count(css(".chart .stop")) == 3 and tab.count(css(".chart .stop-hut")) == 0
  expect tab.texts(css(".marker.skipped b")) == ["Hut"]
    and tab.texts(css(".marker i")) == ["skipped"]

  tab.press_in("Move the hut", "left")
  expect tab.address().ends_with("-97.62") and not tab.is_checked("Visit the hut")
}

test "the last stop left can't be skipped, and skipping leaves the land alone" {
  set_time_limit(2m)
  tab = open("/")
  water = tab.attribute(css(".water"), "d")
  click_and_settle(tab, "Visit the lake")
  expect tab.is_enabled("Visit the summit")
  click_and_settle(tab, "Visit the hut")
  expect tab.is_disabled("Visit the summit") and column(tab, 2) == ["5.20 km"]
  expect tab.attribute(css(".water"), "d") == water

  click_and_settle(tab, "Visit the lake")
  expect tab.is_enabled("Visit the summit") and column(tab, 2) == ["1.80 km", "3.74 km"]
}

test "skipping a hut on a cliff takes away its notice and the hatching, but not its mark" {
  set_time_limit(2m)
  tab = open("/?plan=3.5.6.5.4-16.3.0-22.96-52.62-80.42")
  expect tab.count(css(".notice")) == 1 and tab.attribute(css(".beyond"), "d") != ""
  expect column(tab, 2) == ["1.80 km", "3.74 km"]
  click_and_settle(tab, "Visit the hut")
  expect tab.count(css(".notice")) == 0 and tab.attribute(css(".beyond"), "d") == ""
  expect tab.texts(css(".marker-hut i")) == ["skipped", "out of reach"]
  expect column(tab, 2) == ["1.80 km", "3.74 km"]
}

test "the list follows the land until she moves a stop, and again once she asks" {
  set_time_limit(2m)
  tab = open_plan(Plan { hut: Point { x: 30, y: 80 } })
  expect listed(tab) == "Hut Lake Summit"
  move_by_keys(tab, "Lake", "up")
  expect listed(tab) == "Lake Hut Summit" and not is_automatic(tab)

  tab.press_in("Move the hut", "down")
  turn(tab, "Ridges", 2)
  expect column(tab, 1) == ["1. Trailhead → Lake", "2. Lake → Hut", "3. Hut → Summit"]

  click_and_settle(tab, "Visit the summit")
  tab.click("Automatic order")
  expect listed(tab) == "Hut Lake Summit"
  expect column(tab, 1) == ["1. Trailhead → Hut", "2. Hut → Lake"]
}

test "a stop that's put back where it was leaves the order automatic" {
  set_time_limit(2m)
  tab = open("/")
  move_by_keys(tab, "Lake", "down up")
  expect tab.address() == "/"
}

test "a stop is moved by dragging it" {
  set_time_limit(2m)
  tab = open("/")
  tab.point_at("Move Summit", 10.0, 10.0)
  tab.pointer_down()
  for stop in ["Hut", "Lake"] {
    tab.point_at("Move {stop}", 10.0, 2.0)
    wait(1s)
  }

  tab.pointer_up()
  expect listed(tab) == "Summit Lake Hut" and column(tab, 1)[0] == "1. Trailhead → Summit"
}

test "a stop is skipped and moved by taps" {
  set_time_limit(2m)
  tab = open("/")
  tab.tap("Visit the hut")
  tab.tap("Move Lake")
  tab.tap("Move Summit")
  expect listed(tab) == "Hut Summit Lake"
  expect column(tab, 1) == ["1. Trailhead → Summit", "2. Summit → Lake"]
}

test "a link from before there were endings opens with the same way back" {
  tab = open("/?plan=3.5.6.5.4-8.3.1-22.96-52.62-98.62")
  expect tab.is_checked("Back the same way") and column(tab, 1).size == 6
  expect totals(tab).0 == "45.18 km"
}

test "the direct way adds one leg, to the table, the totals, the map and the profile" {
  set_time_limit(2m)
  tab = open_plan(Plan { grade: 8 })
  click_and_settle(tab, "Back the direct way")
  expect column(tab, 2) == ["3.46 km", "7.53 km", "11.60 km", "12.09 km"]
  expect totals(tab) == ("34.68 km", "12 h 10 min")
  expect tab.count(css(".trail")) == 4 and tab.count(css(".home[data-to=trailhead]")) == 1
  expect tab.count(css(".chart .stop")) == 5

  click_and_settle(tab, "Visit the hut")
  expect (column(tab, 1)[2], column(tab, 2)[2]) == ("3. Summit → Trailhead", "12.09 km")
  expect totals(tab) == ("23.96 km", "8 h 25 min")
}

test "her order is chosen by the keyboard alone, is in the link, and comes back with Back" {
  set_time_limit(2m)
  tab = open("/")
  move_by_keys(tab, "Summit", "up up")
  expect tab.is_focused("Move Summit")
  move_by_keys(tab, "Hut", "up")
  tab.press_in("Back the direct way", "space")
  hers: List<Text> = ["5.20 km", "1.90 km", "1.86 km", "1.80 km"]
  expect listed(tab) == "Summit Hut Lake" and column(tab, 2) == hers
  expect totals(tab) == ("10.76 km", "4 h 35 min")

  tab.click("Copy a link to this walk")
  other = open("/" + (tab.copied()?.cut_last('/').1 else ""))
  expect listed(other) == "Summit Hut Lake" and column(other, 2) == hers

  tab.press_in("Automatic order", "enter")
  expect listed(tab) == "Lake Hut Summit" and column(tab, 2) == hers.reversed()
  tab.back()
  expect listed(tab) == "Summit Hut Lake" and column(tab, 2) == hers
  tab.back()
  expect tab.is_checked("One way") and not tab.is_checked("Back the direct way")
}

test "the direct way starts from the last stop reached, and there's none if no stop is" {
  set_time_limit(2m)
  tab = open_plan(Plan { grade: 6, ending: :direct_way })
  expect column(tab, 1) == ["1. Trailhead → Lake", "2. Lake → Trailhead"]
  expect column(tab, 2) == ["4.74 km", "4.73 km"]

  click_and_settle(tab, "Visit the lake")
  expect tab.count(css(".trail")) == 0 and totals(tab) == ("0.00 km", "0 min")
  expect tab.texts(css(".notice h3")) == ["The hut is out of reach", "The summit is out of reach"]
  expect tab.is_visible("There are no legs, since none of the chosen stops is within reach.")
}

test "a link that names a stop twice, or skips all three, is damaged" {
  tab = open(
    "/?plan=3.5.6.5.4-8.3.0-{each("hut.hut.lake", "nolake.nohut.nosummit")}-22.96-52.62-98.62"
  )
  expect tab.count(css(".alert")) == 1 and totals(tab).0 == "5.56 km"
}
