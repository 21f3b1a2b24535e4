import ../rules/landscapes { at, plain }
import ../rules/stops { Stop }
import ./markers { Marker, Screen, Side }

fn eastward(west: Int, east: Int) -> Leg {
  Leg(plain(), :kilometers, :lake, :hut, List.filled_by(east - west + 1, i => at(west + i, 50)))
}

fn marker(stop: Stop, x: Int, side: Side) -> Marker {
  Marker { stop, place: at(x, 50), name: "Hut", notes: [], sides: [side] }
}

fn numbered(legs: [Leg], markers: [Marker], screen: Screen) -> Map<Size, Number> {
  var clutter = Clutter(markers, Map.of(markers, it => (it.stop, it.sides[0])), screen)
  arrange(legs, edit clutter)
}

test "a number is halfway along its leg, unless another leg shares that ground" {
  expect numbered([eastward(20, 120)], [], :wide).get(0)
    == Number { x: 70.5, y: 50.0, heading: 0.0 }
  expect numbered([eastward(20, 120), eastward(60, 140)], [], :wide).get(0)?.x == 56.5
}

test "a number leaves its trail only when there's no room on it" {
  markers = [marker(:lake, 60, :left), marker(:hut, 84, :right)]
  expect numbered([eastward(60, 84)], markers, :wide).get(0)?.stem_y == 0.0
  expect numbered([eastward(60, 84)], markers, :phone).get(0)?.stem_y == 34.0
}

test "a leg with no steps has no number, and the next keeps its own" {
  expect numbered([eastward(20, 20), eastward(20, 90)], [], :wide).keys() == [1]
}
