import test_tabs { BrowserTab, css }
import ../browsing { column, finger, open, open_plan }
import ../rules/grid { Point }
import ../rules/plan { Plan }
import ../rules/route { Order, Route }

with test_tabs

fn hundredths(distance: Str) -> Int {
  distance.replace(".", "").replace(" km", "").replace(" mi", "").to_int()
    else panic("that isn't a distance")
}

test "each signpost's distances are the sums of the legs in the table" {
  set_time_limit(2m)
  tab = open_plan(Plan { units: each(Units.all) })
  [a, b, c] = column(tab, 2).map(text => hundredths(text)) else panic("there are three legs")
  (post, places, legs, distances) = each(
    ("trailhead", "Lake, Hut, Summit", "leg 1, legs 1 + 2, legs 1 + 2 + 3", [a, a + b, a + b + c]),
    ("lake", "Hut, Summit, Trailhead", "leg 2, legs 2 + 3, leg 1", [b, b + c, a]),
    ("hut", "Summit, Lake, Trailhead", "leg 3, leg 2, legs 1 + 2", [c, b, a + b]),
    ("summit", "Hut, Lake, Trailhead", "leg 3, legs 2 + 3, legs 1 + 2 + 3", [c, b + c, a + b + c]),
  )
  expect tab.texts(css("[data-at={post}] .place")).join(", ") == places
  expect tab.texts(css("[data-at={post}] .legs")).join(", ") == legs
  expect tab.texts(css("[data-at={post}] .distance")).map(text => hundredths(text)) == distances
}

fn minutes(time: Str) -> Int {
  parts = time.split(' ').list()
  var total = 0
  for i in 0..parts.size by 2 {
    amount = parts[i].to_int() else panic("that isn't a time")
    total += if parts[i + 1] == "h" { 60 * amount } else { amount }
  }

  total
}

const on_cliff = Point { x: 80, y: 42 }
const below_lake = Point { x: 30, y: 80 }

test "on any walk, each post names each other stop, with the sums of the rows between them" {
  set_time_limit(2m)
  (plan, route) = each(
    (Plan { hut: below_lake }, "Trailhead Hut Lake Summit"),
    (Plan { hut: on_cliff }, "Trailhead Lake Summit"),
    (Plan { hut: below_lake, grade: 6 }, "Trailhead Hut Lake"),
    (Plan { hut: Plan {}.lake }, "Trailhead Lake Hut Summit"),
  )
  tab = open_plan(Plan { ..plan, ending: :same_way })
  stops = route.split(' ').list().map(name => Text(name))
  walk = stops + stops.reversed()[1..]
  expect column(tab, 1) == List.filled_by(walk.size - 1, i => "{i + 1}. {walk[i]} → {walk[i + 1]}")
  expect tab.count(css(".post")) == stops.size

  distances = column(tab, 2).map(text => hundredths(text))
  times = column(tab, 7).map(text => minutes(text))
  for here, post in stops {
    var expected = List<(Text, Int, Int)>()

    // A finger that points back is checked against the rows of the way back.
    on_way_back = walk.size - 1 - here
    for (start, last) in [(here, stops.size - 1), (on_way_back, walk.size - 1)] {
      for end in start + 1..=last {
        expected.push((walk[end], distances[start..end].sum(), times[start..end].sum()))
      }
    }

    [places, lengths, durations, legs] = ["place", "distance", "time", "legs"].map(
      part => tab.texts(css("[data-at={post.lower_ascii()}] .{part}"))
    ) else panic("there are four parts")
    expect List.filled_by(
      places.size,
      i => (places[i], hundredths(lengths[i]), minutes(durations[i])),
    ) == expected

    for i, listed in legs {
      numbers = listed.split(' ').list().filter_map(word => word.to_int())
      expect numbers.sum(number => distances[number - 1]) == hundredths(lengths[i])
    }
  }
}

test "a signpost gives its leg's time, a different one for the way down, and the map's height" {
  tab = open("/")
  expect tab.texts(css("[data-at=lake] .back .place")) == ["Trailhead"]
  times = tab.texts(css("[data-at=lake] .time"))
  expect times[0] == column(tab, 7)[1] and times[2] != column(tab, 7)[0]
  expect tab.texts(css("[data-at=lake] h3 span")) == tab.texts(css(".marker-lake .altitude"))
}

// All that a post's finger says, after the way that it points.
fn finger_says(tab: BrowserTab, post: Str, to: Str) -> Text {
  way = if tab.count(finger(post, to, more: ".back")) == 1 { "back" } else { "onward" }
  parts =
    [" .legs", " .distance", " .time"].flat_map(part => tab.texts(finger(post, to, more: part)))
  "{way}, {parts.join(", ")}"
}

test "the same way back leaves the fingers on the way out" {
  tab = open("/?plan=3.5.6.5.4-8.3.1-22.96-52.62-98.62")
  expect finger_says(tab, "trailhead", "summit") == "onward, legs 1 + 2 + 3, 22.59 km, 8 h 20 min"
}

test "with the direct way, a finger takes the shorter way round, and is timed for its direction" {
  tab = open_plan(Plan { grade: 8, ending: :direct_way })
  expect tab.count(css(".post")) == 4 and tab.count(css(".finger")) == 12
  expect finger_says(tab, "trailhead", "summit") == "back, leg 4, 12.09 km, 4 h 35 min"
  expect finger_says(tab, "lake", "summit") == "back, legs 1 + 4, 15.55 km, 5 h 40 min"
  expect finger_says(tab, "summit", "lake") == "onward, legs 1 + 4, 15.55 km, 5 h 10 min"
}

test "the fingers follow her own order" {
  route = Route { own_order: Order.of([:summit, :hut, :lake]) }
  tab = open_plan(Plan { route, ending: :direct_way })
  expect finger_says(tab, "trailhead", "hut") == "back, legs 3 + 4, 3.66 km, 1 h 45 min"
}

test "on a tie a finger points onward, and 10 m less turns it back" {
  tied = open_plan(Plan { route: Route { skips_lake: true, skips_hut: true }, ending: :direct_way })
  expect column(tied, 2) == ["5.20 km", "5.20 km"] and tied.count(css(".finger")) == 2
  expect finger_says(tied, "trailhead", "summit") == "onward, leg 1, 5.20 km, 2 h 35 min"
  expect finger_says(tied, "summit", "trailhead") == "onward, leg 2, 5.20 km, 1 h 50 min"

  close = open_plan(Plan { grade: 6, ending: :direct_way })
  expect finger_says(close, "trailhead", "lake") == "back, leg 2, 4.73 km, 1 h 40 min"
}

test "a finger goes by the distances that are listed, so those 10 m make a tie in miles" {
  tab = open_plan(Plan { grade: 6, ending: :direct_way, units: :miles })
  expect column(tab, 2) == ["2.94 mi", "2.94 mi"]
  expect finger_says(tab, "trailhead", "lake") == "onward, leg 1, 2.94 mi, 1 h 40 min"
}

test "where the two ways round are nearly equal, the units can change a finger's way and time" {
  (units, words) = each(
    ("", "back, legs 1 + 4, 2.06 km, 1 h 15 min"),
    ("miles-", "onward, legs 2 + 3, 1.28 mi, 1 h 20 min"),
  )
  tab = open("/?plan={units}556393.2.0.0.0-26.10.direct-99.42-97.40-23.17")
  expect finger_says(tab, "hut", "summit") == words
}

test "a finger takes the way out back, where the direct way home is longer" {
  tab = open("/?plan=650684.0.10.4.10-33.10.direct-nosummit.nohut.lake-143.65-46.96-134.68")
  expect column(tab, 2) == ["2.23 km", "2.39 km"]
  expect finger_says(tab, "lake", "trailhead") == "back, leg 1, 2.23 km, 1 h 25 min"
}
