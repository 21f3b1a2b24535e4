import random
import test_tabs { BrowserTab, css, wait }
import ../browsing {
  first_land, first_mountain, open, open_at, open_plan, pairs, totals, wide_page,
}
import ../drawing/contour_lines { Contours }
import ../drawing/crossings { find_crossing }
import ../rules/grid { Point }
import ../rules/mountain { Shape }
import ../rules/plan { Plan }
import ../rules/terrain { Terrain }
import ../wording

with test_tabs

// The height in meters at a place on a grid line, whose position is given in survey points.
fn height_at(land: Terrain, x: F64, y: F64) -> F64 {
  (before, after) = (Point.nearest(x.floor(), y.floor()), Point.nearest(x.ceil(), y.ceil()))
  share = x - x.floor() + y - y.floor()
  (F64(land.heights.at(before)) + share * F64(land.rise(before, after))) / 100.0
}

test "a drawn contour keeps to its height, and passes each place once" {
  (units, heights, in_meters) = each(
    (Units.kilometers, [1_700, 1_920, 2_240], 1.0),
    (Units.miles, [5_500, 6_300, 7_300], 0.3048),
  )
  tab = open_plan(Plan { units })
  land = first_land()
  for height in heights {
    path = tab.attribute(css(".contour[data-height='{height}']"), "d") else ""
    spots = path[1..].split('M').list().flat_map(ring => pairs("M{ring}")[1..].map(spot => spot))
    expect spots.size > 20 and Set.of(spots.map(((x, y)) => "{x},{y}")).size == spots.size
    for (x, y) in spots {
      if 0.0 <= x <= 30_000.0 and 0.0 <= y <= 22_000.0 {
        expect height_at(land, x / 200.0, y / 200.0).is_near(F64(height) * in_meters, 0.3)
      }
    }
  }
}

test "every contour is drawn once and unchanged, and none crosses another" {
  set_time_limit(2m)
  shape = each(Plan {}.shape, Shape { seed: 8, height: 10, ridges: 10, cliffs: 10, scree: 0 })
  (units, fewest) = each((Units.kilometers, 31), (Units.miles, 23))
  tab = open_plan(Plan { shape, units })
  lines = Contours(mountain.raise(shape, Plan {}.lake).heights, units).lines
  drawn =
    lines.map(line => tab.attribute(css(".contour[data-height='{line.height}']"), "d") else "")
  expect tab.count(css(".contour")) == lines.size and drawn == lines.map(line => line.path)
  expect drawn.size >= fewest and find_crossing(drawn) is none
}

test "each layer of the sheet is drawn in its own style" {
  tab = open("/")
  sheet = Sheet(first_land(), Plan {}.shape.seed, :kilometers)
  drawn = ["cliffs", "hachures", "stones", "water", "brooks", "woods"].map(
    layer => tab.attribute(css(".{layer}"), "d") else ""
  )
  expect drawn
    == [sheet.cliffs, sheet.hachures, sheet.stones, sheet.water, sheet.brooks, sheet.woods]
}

test "the markers give their heights, and the summit's is the greatest on the map" {
  land = first_land()
  heights = [Plan {}.trailhead, Plan {}.lake, Plan {}.hut].map(point => land.heights.at(point))
  highest = land.heights.values.max() else 0
  expect open("/").texts(css(".altitude"))
    == (heights + [highest]).map(it => wording.altitude(:kilometers, it))
}

test "the scale's 500 m are a sixth of the map's 3 km" {
  tab = open("/")
  expect tab.bounding_box(css(".fifths")).width
    .is_near(tab.bounding_box(css("#map")).width / 6.0, 0.5)
}

test "in miles, the contours are at every 100 ft, and the scale is a quarter of a mile" {
  tab = open("/?plan=miles-3.5.6.5.4-16.3.0-auto.nolake.nohut.summit-22.96-52.62-98.62")
  heights = List.filled_by(23, i => 5_200 + 100 * i)
  expect tab.count(css(".contour")) == 23
    and heights.all(feet => tab.count(css(".contour[data-height='{feet}']")) == 1)
  expect heights.filter(feet => tab.count(css(".index[data-height='{feet}']")) == 1)
    == [5_500, 6_000, 6_500, 7_000]
  expect Set.of(tab.texts(css(".contour-label"))) == Set.of<Text>(["5500", "6000", "6500", "7000"])
  expect tab.is_visible("100 ft contours")
    and tab.texts(css(".scale text")) == ["N", "0", "0.25 mi"]
  expect tab.bounding_box(css(".fifths")).width
    .is_near(tab.bounding_box(css("#map")).width * 402.336 / 3_000.0, 0.5)
}

fn hidden_labels(tab: BrowserTab) -> Int {
  taken = tab.bounding_boxes(css(".plate, .handle, .peak, .caption, .tag"))
  tab.bounding_boxes(css(".contour-label")).count(label => taken.any(box => box.overlaps(label)))
}

test "in kilometers, nothing hides a label on the first mountain, and each height still has one" {
  tab = open_at(wide_page, first_mountain)
  expect hidden_labels(tab) == 0
  labels = tab.texts(css(".contour-label"))
  expect ["1600", "1700", "1800", "1900", "2000", "2100"].all(height => labels.has(height))
  expect totals(tab) == ("5.56 km", "2 h 45 min")
}

fn expect_clear_labels(tab: BrowserTab, widths: [Int], height: Int) {
  for width in widths {
    tab.resize(width, height)
    wait(1s)
    expect tab.count(css(".contour-label")) > 10 and hidden_labels(tab) == 0
  }
}

test "in either units and at any width, no label is under the scale, a marker, a caption or a number" {
  set_time_limit(5m)
  seed = each(0..4)
  var rng = random.new(u64(seed))
  places = List.filled_by(3, _ => Point.at_index(rng.below(grid.point_count)))
  tab = open_plan(Plan {
    shape: Shape { ..Plan {}.shape, seed },
    grade: 6 + rng.below(20),
    ending: :direct_way,
    trailhead: places[0],
    lake: places[1],
    hut: places[2],
    units: each(Units.all),
  })

  expect_clear_labels(tab, [320, 390, 820, 1_440, 400 + rng.below(1_000)], 900)
}

test "no label in feet is hidden on a gentle walk, or on a towering mountain" {
  set_time_limit(5m)
  code =
    each("3.5.6.5.4-8.3.direct-22.96-52.62-80.42", "8.10.10.10.0-30.3.direct-30.20-52.62-98.62")
  expect_clear_labels(open("/?plan=miles-{code}"), [320, 390, 770, 1_280], 800)
}
