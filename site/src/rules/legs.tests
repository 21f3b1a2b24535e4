import ./landscapes { at, plain, ramp }

// On a 30% ramp, this makes 20 steps of 100 m that each rise 18 m, and then one that drops 24 m.
fn zigzag() -> List<Point> {
  List.filled_by(21, i => at(3 * i, 4 * (i % 2))) + [at(56, 3)]
}

test "a leg's figures" {
  leg = Leg(ramp(30), :lake, :hut, zigzag())
  expect (leg.decameters, leg.ascent, leg.descent) == (210, 360, 24)
  expect leg.switchbacks == 20 and leg.steepest_percent == 24.0

  // There, it's 31.5 + 36 + 0.72 minutes. Back, it's 31.5 + 2.4 + 10.8.
  expect (leg.minutes, leg.minutes_back) == (70, 45)
  expect leg.reversed() == Leg(ramp(30), :hut, :lake, zigzag().reversed())
}

test "scree takes half as long again" {
  loose = Terrain { ..ramp(30), ground: grid.Grid(_ => terrain.Ground.scree) }
  expect Leg(loose, :lake, :hut, zigzag()).minutes == 105
}

test "a right angle isn't a switchback, and a length goes to the nearest 10 m" {
  leg = Leg(plain(), :lake, :hut, [at(0, 0), at(1, 1), at(2, 0)])
  expect (leg.switchbacks, leg.decameters, leg.minutes) == (0, 6, 5)
}

test "two stops in one place are no distance apart" {
  leg = Leg(plain(), :lake, :hut, [at(3, 3)])
  expect (leg.decameters, leg.minutes, leg.steepest_percent) == (0, 0, 0.0)
}
