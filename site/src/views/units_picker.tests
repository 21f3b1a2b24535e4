import test_tabs { BrowserTab, css, open_tab, wait }
import ../browsing {
  click_and_settle, column, drawn_trail, finger, first_mountain, is_within, open, settle, totals,
  turn,
}

with test_tabs

const summit_alone = "/?plan=3.5.6.5.4-16.3.0-auto.nolake.nohut.summit-22.96-52.62-98.62"

fn go_to_the_end(tab: BrowserTab) {
  tab.type("Place along the walk", tab.attribute("Place along the walk", "max") else "")
}

// The units of all that's written on the page, and of the contours that are drawn.
fn units_shown(tab: BrowserTab) -> List<Units> {
  words = tab.texts(css("dd, .altitude, .post span, td, p, .chart span, .legend li, .scale text"))
    .flat_map(text => text.words().list().map(word => Text(word)))
  Units.all.filter(units => {
    (marks, contour) = match units {
      :kilometers => (["km", "m", "kilometer,"], 1_900)
      :miles => (["mi", "ft", "mile,"], 6_000)
    }

    marks.any(mark => words.has(mark)) or tab.count(css(".contour[data-height='{contour}']")) > 0
  })
}

test "Miles gives the same trail in miles and feet" {
  set_time_limit(2m)
  tab = open(summit_alone)
  expect tab.is_checked("Kilometers") and totals(tab) == ("5.20 km", "2 h 35 min")
  expect units_shown(tab) == [:kilometers]
  trail = drawn_trail(tab, :summit)

  click_and_settle(tab, "Miles")
  expect tab.is_checked("Miles") and drawn_trail(tab, :summit) == trail
  expect [2, 3, 4, 5, 7].flat_map(number => column(tab, number))
    == ["3.23 mi", "2,019 ft", "24 ft", "16.0%", "2 h 35 min"]
  expect tab.texts(css(".marker-trailhead .altitude, .marker-summit .altitude"))
    == ["5,432 ft", "7,426 ft"]
  expect tab.texts(css(".post h3")) == ["Trailhead 5,432 ft", "Summit 7,426 ft"]

  go_to_the_end(tab)
  readout = tab.texts(css(".readout"))[0]
  expect readout.starts_with("3.23 mi · 2 h 35 min · 7,426 ft")
  expect tab.attribute("Place along the walk", "aria-valuetext") == readout
  expect units_shown(tab) == [:miles]
}

test "the choice is in the link, Back undoes it, and it lasts through other changes" {
  set_time_limit(2m)
  tab = open(summit_alone)
  click_and_settle(tab, "Miles")
  turn(tab, "Steepest grade", 8)
  in_miles: List<Text> = ["7.36 mi", "2,040 ft", "4 h 35 min"]
  expect tab.texts(css(".totals dd"))[..3] == in_miles

  tab.click("Copy a link to this walk")
  other = open("/" + (tab.copied()?.cut_last('/').1 else ""))
  expect other.is_checked("Miles") and other.texts(css(".totals dd"))[..3] == in_miles

  click_and_settle(tab, "Kilometers")
  expect totals(tab) == ("11.85 km", "4 h 35 min")
  tab.back()
  settle(tab)
  expect tab.is_checked("Miles") and tab.texts(css(".totals dd"))[..3] == in_miles

  tab.press_in("Move the hut", "up")
  for control in ["Visit the lake", "Back the same way", "Another mountain"] { tab.click(control) }
  turn(tab, "Height", 6)
  expect tab.is_checked("Miles") and units_shown(tab) == [:miles]
}

test "the keyboard alone chooses Miles, and what's out of reach stays as it was" {
  set_time_limit(2m)
  tab = open("/?plan=3.5.6.5.4-16.3.0-22.96-52.62-80.42")
  (notices, hatching) = (tab.texts(css(".notice")), tab.attribute(css(".beyond"), "d"))
  expect notices.size == 1 and hatching != ""

  tab.press("tab")
  expect tab.is_focused("Kilometers")
  tab.press("down")
  settle(tab)
  expect tab.is_checked("Miles") and tab.is_focused("Miles")
  expect tab.texts(css(".marker-hut :is(.altitude, i)")) == ["6,933 ft", "out of reach"]
  expect tab.texts(css(".notice")) == notices and tab.attribute(css(".beyond"), "d") == hatching
  expect column(tab, 2) == ["1.12 mi", "2.32 mi"] and column(tab, 7) == ["50 min", "1 h 50 min"]
}

test "a walk with no legs is no miles long, and is offered the same grade" {
  set_time_limit(2m)
  tab = open("/?plan=3.5.6.5.4-6.3.direct-auto.nolake.hut.summit-22.96-52.62-98.62")
  click_and_settle(tab, "Miles")
  expect tab.texts(css(".totals dd"))[..2] == ["0.00 mi", "0 ft"]
  expect tab.texts(css(".notice button")) == ["Allow 8% for the hut", "Allow 8% for the summit"]

  click_and_settle(tab, "Allow 8% for the hut")
  expect units_shown(tab) == [:miles]
}

test "choosing the units lets go of the legs, and takes the hiker off the profile" {
  set_time_limit(2m)
  tab = open("/")
  tab.click(finger("trailhead", "hut"))
  go_to_the_end(tab)
  expect tab.count(css(".casing.picked")) == 2 and tab.count(css(".hiker")) == 2

  click_and_settle(tab, "Miles")
  expect tab.count(css(".picked")) == 0 and tab.count(css(".hiker")) == 0
  expect tab.texts(css(".readout")) == ["Point at it to find the place on the map."]
}

test "the units are never mixed, before the first map or while the trails regrow" {
  set_time_limit(3m)
  tab = open_tab("/?plan=miles-{first_mountain}")
  always(
    () => units_shown(tab).size == 1,
    () => {
      settle(tab)
      go_to_the_end(tab)
      tab.click("Kilometers")
      expect tab.count(css(".surveying")) == 1
      settle(tab)
      tab.type("Steepest grade", "30")
      tab.click("Miles")
      settle(tab)
      tab.back()
      settle(tab)
    },
  )
  expect units_shown(tab) == [:kilometers]
}

test "on a phone, a tap chooses Miles, and no figure is cut off or overlaps another" {
  set_time_limit(3m)
  tab = open(summit_alone)
  tab.resize(390, 800)
  tab.tap("Miles")
  settle(tab)
  go_to_the_end(tab)
  wait(1s)
  expect tab.is_checked("Miles") and totals(tab).0 == "3.23 mi"
  expect not tab.overflows_horizontally(css("html, .totals, .readout, .legend, .finger, td"))
  expect Set.of(tab.texts(css(".contour-label"))).size == 4

  page = tab.bounding_box(css(".page"))
  figures = tab.bounding_boxes(
    css(
      "dd, .units label, .plate, .contour-label, .caption, .handle, .peak, .leg-number circle, "
        + ".readout, .height-tick span, .distance-tick span, .legend li, .post h3, .finger, td"
    )
  )
  for i, figure in figures {
    expect is_within(figure, page) and not figures[..i].any(other => other.overlaps(figure))
  }
}
