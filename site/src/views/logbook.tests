// These work out each figure afresh, from the line that's drawn on the map.
import test_tabs { css }
import ../browsing { click_and_settle, column, drawn_trail, first_land, open, open_plan, turn }
import ../rules/grid { Point }
import ../rules/plan { Plan }
import ../rules/stops { Stop }
import ../rules/terrain { Terrain }

with test_tabs

type Tally {
  length: F64 = 0.0,
  up: F64 = 0.0,
  down: F64 = 0.0,
  steepest: F64 = 0.0,
  minutes: F64 = 0.0,
  turns: Int = 0,
}

fn tally(land: Terrain, trail: [Point]) -> Tally {
  var sum = Tally {}, last_bearing = 0.0
  for i in 1..trail.size {
    (from, to) = (trail[i - 1], trail[i])
    (east, south) = (20.0 * F64(to.x - from.x), 20.0 * F64(to.y - from.y))
    (run, rise) = (east.hypot(south), F64(land.heights.at(to) - land.heights.at(from)) / 100.0)
    slowness = if [from, to].any(point => land.ground.at(point) is :scree) { 1.5 } else { 1.0 }
    sum.length += run
    sum.up += max(rise, 0.0)
    sum.down += max(-rise, 0.0)
    sum.steepest = max(sum.steepest, 100.0 * rise.abs() / run)
    sum.minutes += slowness * (0.015 * run + max(0.1 * rise, -0.03 * rise))
    if i > 1 and (south.atan2(east) - last_bearing).cos() < -0.001 { sum.turns += 1 }
    last_bearing = south.atan2(east)
  }

  sum
}

fn whole(amount: F64) -> Int { amount.round().to_int_clamped() }

fn in_fives(minutes: F64) -> Int { 5 * whole((minutes / 5.0).ceil()) }

fn summed(legs: [Tally]) -> List<Text> {
  [
    wording.distance(:kilometers, legs.sum(leg => whole(leg.length / 10.0))),
    "{legs.sum(leg => whole(leg.up))} m",
    wording.walking_time(legs.sum(leg => in_fives(leg.minutes))),
    "{legs.sum(leg => leg.turns)}",
  ]
}

test "the table and the totals describe the trails that are drawn" {
  grade = each(13, 27)
  tab = open("/")
  turn(tab, "Steepest grade", grade)
  land = first_land()
  legs = [Stop.lake, Stop.hut, Stop.summit].map(stop => tally(land, drawn_trail(tab, stop)))

  expect legs.all(leg => 0.0 < leg.steepest <= F64(grade))
  expect column(tab, 1) == ["1. Trailhead → Lake", "2. Lake → Hut", "3. Hut → Summit"]
  expect column(tab, 2) == legs.map(leg => "{(leg.length / 1_000.0).to_fixed(2)} km")
  expect column(tab, 3) == legs.map(leg => "{whole(leg.up)} m")
  expect column(tab, 4) == legs.map(leg => "{whole(leg.down)} m")
  expect column(tab, 5) == legs.map(leg => "{leg.steepest.to_fixed(1)}%")
  expect column(tab, 6) == legs.map(leg => "{leg.turns}")
  expect column(tab, 7) == legs.map(leg => wording.walking_time(in_fives(leg.minutes)))
  expect tab.texts(css(".totals dd")) == summed(legs)
}

test "the way back is listed and profiled, and takes as long as the signposts say" {
  tab = open("/")
  click_and_settle(tab, "Back the same way")
  expect column(tab, 1)[3..] == ["4. Summit → Hut", "5. Hut → Lake", "6. Lake → Trailhead"]
  expect column(tab, 2) == column(tab, 2).reversed() and column(tab, 3) == column(tab, 4).reversed()
  expect column(tab, 7)[3] == tab.texts(css("[data-at=summit] .time"))[0]
  expect tab.count(css(".chart .stop")) == 7

  land = first_land()
  trails = [Stop.lake, Stop.hut, Stop.summit].map(stop => drawn_trail(tab, stop))
  legs = (trails + trails.map(trail => trail.reversed())).map(trail => tally(land, trail))
  expect tab.texts(css(".totals dd")) == summed(legs)
}

test "in miles, the table describes the trails that are drawn, and the totals add up its rows" {
  set_time_limit(2m)
  tab = open_plan(Plan { grade: each(13, 27), ending: :same_way, units: :miles })
  land = first_land()
  trails = [Stop.lake, Stop.hut, Stop.summit].map(stop => drawn_trail(tab, stop))
  legs =
    (trails + trails.reversed().map(trail => trail.reversed())).map(trail => tally(land, trail))
  lengths = legs.map(leg => whole(leg.length / 16.09344))
  climbs = legs.map(leg => whole(leg.up / 0.3048))

  expect column(tab, 2) == lengths.map(length => "{(F64(length) / 100.0).to_fixed(2)} mi")
  expect column(tab, 3) == climbs.map(climb => "{climb.with_commas()} ft")
  expect column(tab, 4) == legs.map(leg => "{whole(leg.down / 0.3048).with_commas()} ft")
  expect column(tab, 7) == legs.map(leg => wording.walking_time(in_fives(leg.minutes)))
  expect tab.texts(css(".totals dd"))[..2]
    == ["{(F64(lengths.sum()) / 100.0).to_fixed(2)} mi", "{climbs.sum().with_commas()} ft"]
}

test "the note gives the pace in the units that are shown" {
  (units, words) = each(
    (Units.kilometers, "15 minutes a kilometer, plus 10 for each 100 m up and 3 for each 100 m"),
    (Units.miles, "about 24 minutes a mile, plus 30 for each 1,000 ft up and 9 for each 1,000 ft"),
  )
  expect open_plan(Plan { units }).has_text(css(".pace"), "Times allow {words} down, and half as")
}
