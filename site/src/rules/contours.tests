import ./landscapes { at, plain, ramp }

test "a knoll gets a ring, which is tighter at a higher level" {
  var heights = plain().heights
  heights.set(at(5, 5), 104_000)
  [ring] = rings(heights, 102_000) else panic("there's one knoll")
  expect ring.map(spot => (spot.x, spot.y))
    == [(1100, 1000), (1000, 1100), (900, 1000), (1000, 900), (1100, 1000)]
  expect rings(heights, 103_000)[0][0] == Spot { x: 1051, y: 1000 }
  expect rings(heights, 104_001).is_empty()
}

test "high ground stays joined across a saddle" {
  var heights = plain().heights
  for point in [at(5, 5), at(6, 6), at(9, 9)] { heights.set(point, 104_000) }
  expect rings(heights, 102_000).map(ring => ring.size) == [9, 5]
}

test "a line that leaves the map is closed outside it" {
  // At 10%, the land has risen 21 m after 210 m.
  [ring] = rings(ramp(10).heights, 102_100) else panic("a ramp has one line")
  on_map = ring.filter(spot => spot.x <= 30_000 and 0 <= spot.y <= 22_000)
  expect on_map.size == rows and on_map.all(spot => spot.x == 2_100)
  expect ring.first() == ring.last()
}
