import random
import test_tabs { BoundingBox, BrowserTab, css, wait }
import ../browsing { is_within, open, open_at, open_plan, phone, settle, totals, wide_page }
import ../link
import ../rules/grid { Point }
import ../rules/mountain { Shape }
import ../rules/plan { Plan }
import ../rules/route { Route }
import ../rules/units { Units }

with test_tabs

// Each caption is all on the map, and clear of every marker and of the other captions.
fn are_clear(captions: [BoundingBox], markers: [BoundingBox], map: BoundingBox) -> Bool {
  every i in 0..captions.size {
    is_within(captions[i], map)
      and not (markers + captions[..i]).any(it => it.overlaps(captions[i]))
  }
}

test "with the hut near the summit, no caption covers a marker, a caption or a leg's number" {
  set_time_limit(5m)
  (code, notes) = each(
    ("3.5.6.5.4-6.3.0-22.96-52.62-128.45", "out of reach"),
    ("3.5.6.5.4-6.3.0-22.96-52.62-128.33", "out of reach"),
    ("3.5.6.5.4-8.3.0-auto.lake.nohut.summit-22.96-52.62-98.62", "skipped"),
  )
  tab = open_at(phone, each("", "miles-") + code)
  for width in [320, 390, 820, 1_440] {
    tab.resize(width, 900)
    wait(1s)
    captions = tab.bounding_boxes(css(".caption"))
    markers = tab.bounding_boxes(css(".handle, .peak"))
    expect are_clear(captions, markers, tab.bounding_box(css("#map")))
    expect not tab.bounding_boxes(css(".tag"))
      .any(tag => (captions + markers).any(it => it.overlaps(tag)))
    expect tab.texts(css(".caption i")).join(", ") == notes
  }
}

test "the walk that ends beside a summit that's out of reach is 10.36 km" {
  tab = open_at(phone, "3.5.6.5.4-6.3.0-22.96-52.62-128.45")
  expect tab.texts(css(".marker-summit i")) == ["out of reach"] and totals(tab).0 == "10.36 km"
}

fn side_of(caption: BoundingBox, marker: BoundingBox) -> Str {
  if caption.x >= marker.x + marker.width { return "right" }
  if caption.x + caption.width <= marker.x { return "left" }
  if caption.y > marker.y { "below" } else { "above" }
}

test "the summit's caption changes sides when a wider map has room for it" {
  (width, sides) = each((phone, "right left below left"), (wide_page, "right left below right"))
  tab = open_at(width, "3.5.6.5.4-6.3.0-22.96-52.62-128.45")
  wait(1s)
  captions = tab.bounding_boxes(css(".caption"))
  markers = tab.bounding_boxes(css(".handle, .peak"))
  expect tab.texts(css(".caption b")) == ["Trailhead", "Lake", "Hut", "Gentianspitz"]
  expect List.filled_by(4, i => side_of(captions[i], markers[i])).join(" ") == sides
}

// Where a caption could be: to the right of its marker, to the left, above and below. Each box has
// a pixel or two of air round it.
fn berths(caption: BoundingBox, marker: BoundingBox, map: BoundingBox) -> List<BoundingBox> {
  (width, height) = (caption.width + 4.0, caption.height + 4.0)
  (x, y) = (marker.x + marker.width / 2.0, marker.y + marker.height / 2.0)
  left = (x - width / 2.0).clamp(map.x, map.x + map.width - width)
  top = (y - height / 2.0).clamp(map.y, map.y + map.height - height)
  [(x + 15.0, top), (x - 15.0 - width, top), (left, y - 14.1 - height), (left, y + 14.1)].map(
    corner => BoundingBox { x: corner.0, y: corner.1, width, height }
  )
}

// Returns whether there was room for them all.
fn expect_clear_if_there_is_room(tab: BrowserTab) -> Bool {
  wait(1s)
  map = tab.bounding_box(css("#map"))
  captions = tab.bounding_boxes(css(".caption"))
  markers = tab.bounding_boxes(css(".handle, .peak"))
  choices = List.filled_by(4, i => berths(captions[i], markers[i], map))
  has_room = any n in 0..256 {
    are_clear(List.filled_by(4, i => choices[i][n / 4.pow(i) % 4]), markers, map)
  }

  expect captions.all(caption => is_within(caption, map))
  if has_room { expect are_clear(captions, markers, map) }
  has_room
}

fn near(place: Point, edit rng: random.Rng) -> Point {
  Point.nearest(F64(place.x + rng.below(91) - 45), F64(place.y + rng.below(61) - 30))
}

// The stops are gathered round the summit or a corner, and many are skipped or out of reach.
fn crowded_plan(edit rng: random.Rng) -> Plan {
  shape = Shape { ..Plan {}.shape, seed: rng.below(91) }
  middle = if rng.below(4) == 0 {
    Point { x: 150 * rng.below(2), y: 110 * rng.below(2) }
  } else {
    mountain.raise(shape, Plan {}.lake).summit()
  }

  Plan {
    shape,
    grade: 6 + rng.below(8),
    route: Route { skips_hut: rng.below(2) == 0, skips_summit: rng.below(2) == 0 },
    trailhead: near(middle, edit rng),
    lake: near(middle, edit rng),
    hut: near(middle, edit rng),
    units: Units.all[rng.below(2)],
  }
}

test "at any width and zoom, the captions are clear wherever there's room beside their markers" {
  set_time_limit(5m)
  var rng = random.new(u64(each(0..6)))
  tab = open_at(phone, link.write(Plan {}))
  var roomy = 0
  for _ in 0..4 {
    tab.visit("/?plan={link.write(crowded_plan(edit rng))}")
    settle(tab)
    for width in [1_440, 820, 400 + rng.below(1_000), 390, 320] {
      tab.resize(width, 900)
      if expect_clear_if_there_is_room(tab) { roomy += 1 }
    }

    tab.click("Zoom in")
    if expect_clear_if_there_is_room(tab) { roomy += 1 }
  }

  expect roomy >= 12
}

test "on a phone, a stop near the map's edge still says that it's out of reach" {
  tab = open("/?plan=3.10.10.10.4-6.3.0-22.96-52.62-128.104")
  tab.resize(360, 700)
  expect is_within(tab.bounding_box(css(".marker-hut i")), tab.bounding_box(css("#map")))
}

// Over half of these are on an edge of the map.
fn random_place(edit rng: random.Rng) -> Point {
  Point.nearest(F64(rng.below(250) - 50), F64(rng.below(180) - 35))
}

test "wherever the stops are, each caption is all on the map, and clear of its own marker" {
  set_time_limit(5m)
  var rng = random.new(u64(each(0..8)))
  route = each(Route {}, Route { skips_lake: true, skips_hut: true })
  tab = open_plan(Plan {
    shape: Shape { ..Plan {}.shape, seed: 11 },  // Thunder Crag is one of the longest names.
    grade: 6,
    route,
    trailhead: random_place(edit rng),
    lake: random_place(edit rng),
    hut: random_place(edit rng),
  })

  for width in [320, 770, 1280] {
    tab.resize(width, 800)
    map = tab.bounding_box(css("#map"))
    markers = tab.bounding_boxes(css(".handle, .peak"))
    for i, caption in tab.bounding_boxes(css(".caption")) {
      expect is_within(caption, map) and not caption.overlaps(markers[i])
    }
  }
}
