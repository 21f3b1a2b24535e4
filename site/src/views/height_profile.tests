import test_tabs { BrowserTab, css }
import ../browsing { drawn_trail, first_land, open, open_plan, pairs }
import ../rules/grid { Point }
import ../rules/plan { Plan }

with test_tabs

fn ticks(tab: BrowserTab, selector: Str) -> List<F64> {
  tab.texts(css(selector)).filter_map(text => text.replace(",", "").cut(' ').0.to_float())
}

test "read against its axes, the profile has the height and distance of each point on the map" {
  tab = open("/")
  land = first_land()
  trail = drawn_trail(tab, :lake) + drawn_trail(tab, :hut)[1..] + drawn_trail(tab, :summit)[1..]
  steps = List.filled_by(trail.size - 1, i => F64(grid.distance_cm(trail[i], trail[i + 1])))
  expect ticks(tab, ".height-tick") == [1_600.0, 1_800.0, 2_000.0, 2_200.0, 2_400.0]

  line = pairs(tab.attribute(css(".skyline"), "d") else "")
  expect line.size == trail.size
  for i, (across, down) in line {
    expect (2_400.0 - 8.0 * down).is_near(F64(land.heights.at(trail[i])) / 100.0, 0.01)

    // Each leg's length is rounded to 10 m, which may shift a point by a quarter of a percent.
    expect across.is_near(100.0 * steps[..i].sum() / steps.sum(), 0.25)
  }

  chart = tab.bounding_box(css(".chart"))
  expect ticks(tab, ".distance-tick") == [0.0, 1.0, 2.0, 3.0, 4.0, 5.0]
  at_2_km = tab.bounding_boxes(css(".distance-tick"))[2].x - chart.x
  expect at_2_km.is_near(chart.width * 200_000.0 / steps.sum(), 1.0)
  at_1800_m = tab.bounding_boxes(css(".height-tick"))[1].y - chart.y
  expect at_1800_m.is_near(chart.height * 0.75, 1.0)
}

test "in miles, its scales are at round miles and feet, and are true to the map" {
  tab = open_plan(Plan { units: :miles })
  land = first_land()
  trail = drawn_trail(tab, :lake) + drawn_trail(tab, :hut)[1..] + drawn_trail(tab, :summit)[1..]
  expect tab.texts(css(".height-tick"))
    == ["5,000 ft", "5,500 ft", "6,000 ft", "6,500 ft", "7,000 ft", "7,500 ft"]
  line = pairs(tab.attribute(css(".skyline"), "d") else "")
  expect line.size == trail.size
  for i, (_, down) in line {
    expect (7_500.0 - 25.0 * down).is_near(F64(land.heights.at(trail[i])) / 30.48, 0.02)
  }

  chart = tab.bounding_box(css(".chart"))
  expect tab.texts(css(".distance-tick")) == ["0 mi", "1 mi", "2 mi", "3 mi"]
  at_2_miles = tab.bounding_boxes(css(".distance-tick"))[2].x - chart.x
  expect at_2_miles.is_near(chart.width * 2.0 / 3.46, 1.0)
}

test "with the trailhead in the lake, there's no profile" {
  tab = open_plan(Plan { trailhead: Point { x: 57, y: 60 } })
  expect tab.is_visible("There’s no walk to show yet.")
}
