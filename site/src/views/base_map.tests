import test_tabs { css }
import ../browsing { open, open_plan, pairs }
import ../drawing/crossings { find_crossing }
import ../rules/grid { Point }
import ../rules/mountain { Shape }
import ../rules/plan { Plan }
import ../rules/terrain { Terrain }
import ../wording

with test_tabs

// The height in meters at a place on a grid line, whose position is given in survey points.
fn height_at(land: Terrain, x: F64, y: F64) -> F64 {
  (before, after) = (Point.nearest(x.floor(), y.floor()), Point.nearest(x.ceil(), y.ceil()))
  share = x - x.floor() + y - y.floor()
  (F64(land.heights.at(before)) + share * F64(land.rise(before, after))) / 100.0
}

test "a drawn contour keeps to its height, and passes each place once" {
  tab = open("/")
  land = mountain.raise(Plan {}.shape, Plan {}.lake)
  for meters in [1_700, 1_920, 2_240] {
    path = tab.attribute(css(".contour[data-height='{meters}']"), "d") else ""
    spots = path[1..].split('M').list().flat_map(ring => pairs("M{ring}")[1..].map(spot => spot))
    expect spots.size > 20 and Set.of(spots.map(((x, y)) => "{x},{y}")).size == spots.size
    for (x, y) in spots {
      if 0.0 <= x <= 30_000.0 and 0.0 <= y <= 22_000.0 {
        expect height_at(land, x / 200.0, y / 200.0).is_near(F64(meters), 0.3)
      }
    }
  }
}

test "every contour is drawn once and unchanged, and none crosses another" {
  set_time_limit(2m)
  shape = each(Plan {}.shape, Shape { seed: 8, height: 10, ridges: 10, cliffs: 10, scree: 0 })
  tab = open_plan(Plan { shape })
  lines = Contours(mountain.raise(shape, Plan {}.lake).heights, :kilometers).lines
  drawn =
    lines.map(line => tab.attribute(css(".contour[data-height='{line.height}']"), "d") else "")
  expect tab.count(css(".contour")) == lines.size and drawn == lines.map(line => line.path)
  expect drawn.size > 30 and find_crossing(drawn) is none
}

test "each layer of the sheet is drawn in its own style" {
  tab = open("/")
  sheet = Sheet(mountain.raise(Plan {}.shape, Plan {}.lake), Plan {}.shape.seed, :kilometers)
  drawn = ["cliffs", "hachures", "stones", "water", "brooks", "woods"].map(
    layer => tab.attribute(css(".{layer}"), "d") else ""
  )
  expect drawn
    == [sheet.cliffs, sheet.hachures, sheet.stones, sheet.water, sheet.brooks, sheet.woods]
}

test "the markers give their heights, and the summit's is the greatest on the map" {
  land = mountain.raise(Plan {}.shape, Plan {}.lake)
  heights = [Plan {}.trailhead, Plan {}.lake, Plan {}.hut].map(point => land.heights.at(point))
  highest = land.heights.values.max() else 0
  expect open("/").texts(css(".altitude")) == (heights + [highest]).map(wording.altitude)
}

test "the scale's 500 m are a sixth of the map's 3 km" {
  tab = open("/")
  expect tab.bounding_box(css(".hundreds")).width
    .is_near(tab.bounding_box(css("#map")).width / 6.0, 0.5)
}
