import ../rules/landscapes { at, plain }

test "captions keep off the trail, the map's edge and the other stops" {
  places = Places { trailhead: at(30, 50), lake: at(40, 50), hut: at(149, 50), summit: at(80, 20) }
  leg = Leg(plain(), :kilometers, :hut, :summit, [at(88, 20), at(84, 21), at(80, 20)])
  expect rank(plain(), places, Route {}, [leg]).map((_, sides) => sides[0])
    == [:above, :right, :left, :left]
}

fn marker(stop: Stop, x: Int, y: Int) -> Marker {
  Marker { stop, place: at(x, y), name: stop.label, notes: [], sides: Side.all }
}

// The sides on a phone, if each caption is 60 pixels by 30.
fn chosen(markers: [Marker], scale: F64) -> List<Side> {
  measures = Map.of(Stop.all, stop => (stop, Extent { width: 60.0, height: 30.0 }))
  arrange(markers, measures, :phone, scale).values()
}

test "a caption has its best side, unless that meets a marker or is off the map" {
  (lake, hut) = (marker(:lake, 60, 50), marker(:hut, 90, 50))
  expect chosen([lake, hut], 5.0) == [:right, :right]
  expect chosen([lake, hut], 2.0) == [:left, :right]
  expect chosen([marker(:hut, 140, 50)], 2.0) == [:left]
}

test "a caption gives up its best side to one that has no other" {
  // The hut is in the corner, with the lake below it. The trailhead's best side is the hut's left.
  stops = [marker(:trailhead, 80, 0), marker(:lake, 150, 24), marker(:hut, 150, 0)]
  expect chosen(stops, 2.0) == [:left, :left, :left]
}
