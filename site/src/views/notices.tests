import test_tabs { css }
import ../browsing { click_and_settle, column, first_land, open, open_plan, turn }
import ../rules/grid { Point }
import ../rules/mountain { Shape }
import ../rules/outing { Obstacle }
import ../rules/stops { Stop }
import ../rules/terrain { Ground }

with test_tabs

fn somewhere_on(ground: Ground) -> Point {
  land = first_land()
  grid.all_points().first_where(point => land.ground.at(point) == ground) else panic("there's none")
}

test "a hut on a cliff or in the lake is marked, and the walk goes on without it" {
  (ground, reason) = each((Ground.cliff, "It’s on a cliff."), (Ground.water, "It’s in the lake."))
  tab = open_plan(Plan { hut: somewhere_on(ground) })
  expect tab.texts(css(".notice h3")) == ["The hut is out of reach"]
  expect tab.has_text(css(".notice"), reason)
  expect tab.texts(css(".marker.missed b")) == ["Hut"] and tab.is_visible("out of reach")
  expect column(tab, 1) == ["1. Trailhead → Lake", "2. Lake → Summit"]
  expect tab.texts(css("[data-at=trailhead] .place")) == ["Lake", "Summit"]
}

test "a trailhead on a cliff leaves nothing to walk" {
  tab = open_plan(Plan { trailhead: somewhere_on(:cliff) })
  expect tab.texts(css(".notice h3")) == ["The trailhead is out of reach"]
  expect tab.count(css(".marker.missed")) == 4 and tab.count(css(".trail")) == 0
  expect tab.texts(css(".totals dd")) == ["0.00 km", "0 m", "0 min", "0"]
  expect tab.is_visible("No trail leaves from here.")
}

test "a hut on the trailhead's own square of cliff is marked too, and gets no leg" {
  tab = open("/?plan=3.5.6.5.4-16.3.0-80.42-52.62-80.42")
  expect tab.texts(css(".notice h3"))
    == ["The trailhead is out of reach", "The hut is out of reach"]
  expect tab.count(css(".marker-hut.missed")) == 1 and tab.count(css(".trail")) == 0
  expect tab.count(css(".post")) == 1
}

test "the grade that's offered reaches the summit, and one percent less doesn't" {
  tab = open_plan(Plan { grade: 6 })
  expect tab.count(css(".marker-summit.missed")) == 1
  expect tab.attribute(css(".beyond"), "d") != ""

  offer = tab.texts(css(".notice:last-child p"))
  click_and_settle(tab, css(".notice:last-child button"))
  expect offer
    == ["Every way there is steeper than 6%. The gentlest needs {tab.value("Steepest grade")}%."]
  expect tab.count(css(".notice")) == 0 and tab.count(css(".trail[data-to=summit]")) == 1
  expect tab.attribute(css(".beyond"), "d") == ""

  turn(tab, "Steepest grade", (tab.value("Steepest grade").to_int() else 0) - 1)
  expect tab.is_visible("The summit is out of reach")
}

test "she isn't told to move the summit, or to turn down cliffs that aren't there" {
  (code, advised) = each(
    ("331209.8.7.2.5-17.10.0-83.14-48.1-97.83", "It’s on a cliff. Turn the cliffs down."),
    (
      "7089.3.10.0.9-21.10.0-113.53-150.110-0.69",
      "There’s no way there, even at 40%. Move a stop.",
    ),
  )
  expect open("/?plan={code}").texts(css(".notice p")) == [advised]
}

test "a notice only advises what the page lets her do" (obstacle: Obstacle) {
  for cliffs in [0, 1] {
    plan = Plan { shape: Shape { ..Plan {}.shape, cliffs } }
    for stop in Stop.all {
      words = advice(Miss { stop, obstacle }, plan)
      if words.contains("Move it") { expect plan.place_of(stop) is not none }
      if words.contains("the cliffs down") { expect cliffs > 0 or obstacle is :on_cliff }
    }
  }
}
