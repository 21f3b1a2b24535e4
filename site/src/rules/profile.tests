import ./landscapes { at, ramp }

fn straight(from: Stop, to: Stop, west: Int, east: Int) -> Leg {
  Leg(ramp(10), :kilometers, from, to, List.filled_by(east - west + 1, i => at(west + i, 7)))
}

test "a kilometer up a 10% ramp, and half of it down again" {
  legs = [straight(:trailhead, :lake, 0, 50), straight(:hut, :lake, 25, 50).reversed()]
  profile = unroll(ramp(10), :kilometers, legs) else panic("there's a walk")
  expect profile.stops.map(((stop, it)) => (stop, it.walked, it.height, it.minutes)) == [
    (:trailhead, 0.0, 1_000.0, 0.0), (:lake, 1_000.0, 1_100.0, 25.0),
    (:hut, 1_500.0, 1_050.0, 35.0),
  ]

  here = profile.after(1_105.0)
  figures = [here.x, here.y, here.height, here.minutes, here.percent]
  expect figures.map(figure => figure.round_to(6)) == [44.75, 7.0, 1_089.5, 27.1, -10.0]
  expect profile.after(-1.0).x == 0.0 and profile.after(9_999.0).x == 25.0
}

test "in miles, it ends at the leg's own distance, and its heights are in feet" {
  // A kilometer is 0.6214 miles. 1,000 m is 3,280.84 ft, and 1,100 m is 3,608.92 ft.
  leg = Leg(ramp(10), :miles, :trailhead, :lake, straight(:trailhead, :lake, 0, 50).trail)
  profile = unroll(ramp(10), :miles, [leg]) else panic("there's a walk")
  expect profile.stops.map(((_, it)) => (it.walked, it.height.round_to(2), it.minutes))
    == [(0.0, 3_280.84, 0.0), (620.0, 3_608.92, 25.0)]
}

test "a walk that goes nowhere has no profile" {
  expect unroll(ramp(10), :kilometers, []) is none
  expect unroll(ramp(10), :kilometers, [straight(:trailhead, :hut, 4, 4)]) is none
}
