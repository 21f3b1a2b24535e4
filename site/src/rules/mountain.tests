import ./landscapes { at }

const usual = Shape { seed: 7, height: 5, ridges: 5, cliffs: 5, scree: 5 }
const shore = Point { x: 60, y: 70 }

fn area_of(shape: Shape, ground: Ground) -> Int {
  land = raise(shape, shore)
  grid.all_points().count(point => land.ground.at(point) == ground)
}

test "the cliff and scree dials go from none to plenty" {
  cliffs = [0, 1, 5, 10].map(dial => area_of(Shape { ..usual, cliffs: dial }, :cliff))
  expect 0 == cliffs[0] and 0 < cliffs[1] < cliffs[2] < cliffs[3]
  scree = [0, 1, 5, 10].map(dial => area_of(Shape { ..usual, scree: dial }, :scree))
  expect 0 == scree[0] and 0 < scree[1] < scree[2] < scree[3]
}

// How much someone would climb and descend in walking right round the peak.
fn roughness(shape: Shape) -> F64 {
  land = Land(shape)
  heights = List.filled_by(64, i => {
    bearing = F64(i) / 10.0
    land.body(land.peak_x + 600.0 * bearing.cos(), land.peak_y + 600.0 * bearing.sin())
  })

  List.filled_by(63, i => (heights[i + 1] - heights[i]).abs()).sum()
}

test "ridges put ups and downs in the way round the peak" {
  expect roughness(Shape { ..usual, ridges: 10 }) > 2.0 * roughness(Shape { ..usual, ridges: 0 })
}

test "any mountain has a level lake beside a dry shore, and a dry summit" {
  dial = each(0, 10)
  place = each(at(0, 0), at(150, 110), at(90, 38), shore)
  land =
    raise(Shape { seed: place.x, height: dial, ridges: dial, cliffs: dial, scree: dial }, place)
  water = grid.all_points().filter(point => land.ground.at(point) is :water)
  expect water.size > 20 and water.all(point => land.rise(point, water[0]) == 0)
  expect land.ground.at(place) is :firm and land.ground.at(land.summit()) is not :water
  expect water.any(point => grid.distance_cm(point, place) <= 6_000)
}
