import test_tabs { BrowserTab, css, wait }
import ./browsing { column, drawn_trail, first_land, middle, open, open_plan, totals, turn }
import ./rules/grid
import ./rules/plan { Plan }

with test_tabs

fn readout(tab: BrowserTab) -> List<Text> {
  tab.texts(css(".readout"))[0].split_text(" · ").list().map(part => Text(part))
}

// The pixel that's at the middle of something.
fn pixel(tab: BrowserTab, selector: Str) -> (F64, F64) {
  (x, y) = middle(tab, css(selector))
  (x.round(), y.round())
}

test "after the first leg, she's at the lake on the map and on the profile" {
  tab = open("/")
  distance = column(tab, 2)[0]
  tab.type("Place along the walk", distance.replace(".", "").replace(" km", "0"))
  expect readout(tab)[..3]
    == [distance, column(tab, 7)[0], tab.texts(css(".marker-lake .altitude"))[0]]
  expect pixel(tab, "#map .hiker") == pixel(tab, ".marker-lake .handle")
  expect pixel(tab, ".chart .hiker") == pixel(tab, ".stop-lake")
}

test "she gives the grade of the step that took her to the summit" {
  tab = open("/")
  [top, below, ..] = drawn_trail(tab, :summit).reversed() else panic("there's a trail")
  rise = first_land().rise(below, top)
  percent = (100.0 * F64(rise) / F64(grid.distance_cm(below, top))).to_fixed(0)
  tab.type("Place along the walk", tab.attribute("Place along the walk", "max") else "")
  expect readout(tab)[3] == "{percent}% up"
}

test "pointing at the profile puts her under the pointer" {
  tab = open("/")
  tab.point_at(css(".chart"), 200.0, 20.0)
  expect pixel(tab, ".chart .hiker").0.is_near(tab.bounding_box(css(".chart")).x + 200.0, 1.0)
}

test "she walks, rests, arrives at the totals, and starts again from the trailhead" {
  tab = open("/")
  tab.set_frame_rate(5)
  tab.click("Walk it")
  wait(8s)
  tab.click("Rest")
  halfway = readout(tab)
  wait(2s)
  expect readout(tab) == halfway

  tab.click("Walk it")
  wait(9s)
  (distance, time) = totals(tab)
  expect readout(tab)[..2] == [distance, time] and halfway[0] != distance

  tab.click("Walk it")
  expect readout(tab)[0] == "0.00 km"
}

test "a change of plan takes her off the trail" {
  tab = open("/")
  tab.click("Walk it")
  wait(1s)
  expect tab.count(css(".hiker")) == 2
  turn(tab, "Steepest grade", 30)
  wait(1s)
  expect tab.count(css(".hiker")) == 0 and tab.is_visible("Walk it")
}

test "she walks the direct way too, and ends at the trailhead" {
  tab = open_plan(Plan { ending: :direct_way })
  tab.set_frame_rate(5)
  tab.click("Walk it")
  wait(17s)
  expect readout(tab)[..3] == ["10.76 km", totals(tab).1, "1,656 m"]
}
