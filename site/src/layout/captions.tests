import ../rules/landscapes { at, plain }

test "captions keep off the trail, the map's edge and the other stops" {
  places = Places { trailhead: at(30, 50), lake: at(40, 50), hut: at(149, 50), summit: at(80, 20) }
  leg = Leg(plain(), :kilometers, :hut, :summit, [at(88, 20), at(84, 21), at(80, 20)])
  expect rank(plain(), places, Route {}, [leg]).map((_, sides) => sides[0])
    == [:above, :right, :left, :left]
}

fn caption(stop: Stop, x: Int, y: Int) -> Caption {
  Caption { stop, place: at(x, y), sides: Side.all, extent: Extent { width: 60.0, height: 30.0 } }
}

test "a caption has its best side, unless that meets a marker or is off the map" {
  (lake, hut) = (caption(:lake, 60, 50), caption(:hut, 90, 50))
  expect arrange([lake, hut], 12.0, 5.0).values() == [:right, :right]
  expect arrange([lake, hut], 12.0, 2.0).values() == [:left, :right]
  expect arrange([caption(:hut, 140, 50)], 12.0, 2.0).values() == [:left]
}

test "a caption gives up its best side to one that has no other" {
  // The hut is in the corner, with the lake below it. The trailhead's best side is the hut's left.
  stops = [caption(:trailhead, 80, 0), caption(:lake, 150, 24), caption(:hut, 150, 0)]
  expect arrange(stops, 12.0, 2.0).values() == [:left, :left, :left]
}
