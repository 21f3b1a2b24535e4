import test_tabs { css }
import ../browsing { column, open, open_plan }
import ../rules/grid { Point }
import ../rules/plan { Plan }

with test_tabs

fn hundredths(distance: Str) -> Int {
  distance.replace(".", "").replace(" km", "").to_int() else panic("that isn't a distance")
}

test "each signpost's distances are the sums of the legs in the table" {
  tab = open("/")
  [a, b, c] = column(tab, 2).map(text => hundredths(text)) else panic("there are three legs")
  (post, places, legs, distances) = each(
    ("trailhead", "Lake, Hut, Summit", "leg 1, legs 1 + 2, legs 1 + 2 + 3", [a, a + b, a + b + c]),
    ("lake", "Hut, Summit, Trailhead", "leg 2, legs 2 + 3, leg 1", [b, b + c, a]),
    ("hut", "Summit, Lake, Trailhead", "leg 3, leg 2, legs 1 + 2", [c, b, a + b]),
    ("summit", "Hut, Lake, Trailhead", "leg 3, legs 2 + 3, legs 1 + 2 + 3", [c, b + c, a + b + c]),
  )
  expect tab.texts(css("[data-at={post}] .place")).join(", ") == places
  expect tab.texts(css("[data-at={post}] .legs")).join(", ") == legs
  expect tab.texts(css("[data-at={post}] .distance")).map(text => hundredths(text)) == distances
}

fn minutes(time: Str) -> Int {
  parts = time.split(' ').list()
  var total = 0
  for i in 0..parts.size by 2 {
    amount = parts[i].to_int() else panic("that isn't a time")
    total += if parts[i + 1] == "h" { 60 * amount } else { amount }
  }

  total
}

const on_cliff = Point { x: 80, y: 42 }
const below_lake = Point { x: 30, y: 80 }

test "on any walk, each post names each other stop, with the sums of the rows between them" {
  set_time_limit(2m)
  (plan, route) = each(
    (Plan { hut: below_lake }, "Trailhead Hut Lake Summit"),
    (Plan { hut: on_cliff }, "Trailhead Lake Summit"),
    (Plan { hut: below_lake, grade: 6 }, "Trailhead Hut Lake"),
    (Plan { hut: Plan {}.lake }, "Trailhead Lake Hut Summit"),
  )
  tab = open_plan(Plan { ..plan, ending: :same_way })
  stops = route.split(' ').list().map(name => Text(name))
  walk = stops + stops.reversed()[1..]
  expect column(tab, 1) == List.filled_by(walk.size - 1, i => "{i + 1}. {walk[i]} → {walk[i + 1]}")
  expect tab.count(css(".post")) == stops.size

  distances = column(tab, 2).map(text => hundredths(text))
  times = column(tab, 7).map(text => minutes(text))
  for here, post in stops {
    var expected = List<(Text, Int, Int)>()

    // A finger that points back is checked against the rows of the way back.
    on_way_back = walk.size - 1 - here
    for (start, last) in [(here, stops.size - 1), (on_way_back, walk.size - 1)] {
      for end in start + 1..=last {
        expected.push((walk[end], distances[start..end].sum(), times[start..end].sum()))
      }
    }

    [places, lengths, durations, legs] = ["place", "distance", "time", "legs"].map(
      part => tab.texts(css("[data-at={post.lower_ascii()}] .{part}"))
    ) else panic("there are four parts")
    expect List.filled_by(
      places.size,
      i => (places[i], hundredths(lengths[i]), minutes(durations[i])),
    ) == expected

    for i, listed in legs {
      numbers = listed.split(' ').list().filter_map(word => word.to_int())
      expect numbers.sum(number => distances[number - 1]) == hundredths(lengths[i])
    }
  }
}

test "a signpost gives its leg's time, a different one for the way down, and the map's height" {
  tab = open("/")
  expect tab.texts(css("[data-at=lake] .back .place")) == ["Trailhead"]
  times = tab.texts(css("[data-at=lake] .time"))
  expect times[0] == column(tab, 7)[1] and times[2] != column(tab, 7)[0]
  expect tab.texts(css("[data-at=lake] h3 span")) == tab.texts(css(".marker-lake .altitude"))
}
