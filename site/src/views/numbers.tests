import test_tabs { BrowserTab, css, wait }
import ../browsing { drawn_trail, first_mountain, is_within, middle, open, open_plan }
import ../rules/itinerary { Ending }
import ../rules/legs { steps_of }
import ../rules/plan { Plan }
import ../rules/stops { Stop }

with test_tabs

test "each leg that's drawn has its number" {
  (ending, numbers) =
    each((Ending.one_way, "1 2 3"), (Ending.same_way, "1 2 3"), (Ending.direct_way, "1 2 3 4"))
  expect open_plan(Plan { ending }).texts(css(".leg-number text")).join(" ") == numbers
}

test "each number is on a step of its own trail, and its arrow points along that step" {
  set_time_limit(2m)
  tab = open_plan(Plan { grade: 8, ending: :direct_way })
  map = tab.bounding_box(css("#map"))
  scale = map.width / 150.0
  for i, stop in [Stop.lake, Stop.hut, Stop.summit, Stop.trailhead] {
    (x, y) = middle(tab, css(".leg-number[data-leg='{i + 1}'] circle"))
    (arrow_x, arrow_y) = middle(tab, css(".leg-number[data-leg='{i + 1}'] .arrow"))
    expect steps_of(drawn_trail(tab, stop)).any(((from, to)) => {
      heading = F64(to.y - from.y).atan2(F64(to.x - from.x))
      (map.x + scale * F64(from.x + to.x) / 2.0).is_near(x, 1.0)
        and (map.y + scale * F64(from.y + to.y) / 2.0).is_near(y, 1.0)
        and ((arrow_y - y).atan2(arrow_x - x) - heading).cos() > 0.9
    })
  }
}

test "at any width, the numbers are on the map, and clear of the markers and of each other" {
  set_time_limit(5m)
  code = each(
    first_mountain,
    "3.5.6.5.4-8.3.direct-22.96-52.62-98.62",
    "3.5.6.5.4-16.3.direct-summit.nolake.nohut-22.96-52.62-80.42",
    "3.5.6.5.4-16.3.direct-46.70-52.62-55.68",   // Three stops are huddled together.
    "11.5.6.5.4-30.3.direct-0.110-0.80-20.110",  // These are on the map's edges.
  )
  tab = open("/?plan={code}")
  for width in [320, 390, 770, 1280] {
    tab.resize(width, 800)
    wait(1s)
    var taken = tab.bounding_boxes(css(".handle, .peak, .caption"))
    tags = tab.bounding_boxes(css(".tag"))
    expect tags.size == tab.count(css(".trail")) and tags.size >= 2
    for tag in tags {
      expect is_within(tag, tab.bounding_box(css("#map")))
        and not taken.any(box => box.overlaps(tag))
      taken.push(tag)
    }
  }
}
