import test_tabs { css }
import ../browsing { column, open }

with test_tabs

fn hundredths(distance: Str) -> Int {
  distance.replace(".", "").replace(" km", "").to_int() else panic("that isn't a distance")
}

test "each signpost's distances are the sums of the legs in the table" {
  tab = open("/")
  [a, b, c] = column(tab, 2).map(text => hundredths(text)) else panic("there are three legs")
  (post, places, legs, distances) = each(
    ("trailhead", "Lake, Hut, Summit", "leg 1, legs 1 + 2, legs 1 + 2 + 3", [a, a + b, a + b + c]),
    ("lake", "Hut, Summit, Trailhead", "leg 2, legs 2 + 3, leg 1", [b, b + c, a]),
    ("hut", "Summit, Lake, Trailhead", "leg 3, leg 2, legs 1 + 2", [c, b, a + b]),
    ("summit", "Hut, Lake, Trailhead", "leg 3, legs 2 + 3, legs 1 + 2 + 3", [c, b + c, a + b + c]),
  )
  expect tab.texts(css("[data-at={post}] .place")).join(", ") == places
  expect tab.texts(css("[data-at={post}] .legs")).join(", ") == legs
  expect tab.texts(css("[data-at={post}] .distance")).map(text => hundredths(text)) == distances
}

test "a signpost gives its leg's time, a different one for the way down, and the map's height" {
  tab = open("/")
  expect tab.texts(css("[data-at=lake] .back .place")) == ["Trailhead"]
  times = tab.texts(css("[data-at=lake] .time"))
  expect times[0] == column(tab, 7)[1] and times[2] != column(tab, 7)[0]
  expect tab.texts(css("[data-at=lake] h3 span")) == tab.texts(css(".marker-lake .altitude"))
}
