import ../rules/landscapes { at, plain }

test "captions keep off the trail, the map's edge and the other stops" {
  places = Places { trailhead: at(30, 50), lake: at(40, 50), hut: at(149, 50), summit: at(80, 20) }
  leg = Leg(plain(), :kilometers, :hut, :summit, [at(88, 20), at(84, 21), at(80, 20)])
  expect arrange(plain(), places, Route {}, [leg]).values() == [:above, :right, :left, :left]
}
