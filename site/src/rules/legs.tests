import ./landscapes { at, plain, ramp }

// On a 30% ramp, this makes 20 steps of 100 m that each rise 18 m, and then one that drops 24 m.
fn zigzag() -> List<Point> {
  List.filled_by(21, i => at(3 * i, 4 * (i % 2))) + [at(56, 3)]
}

test "a leg's figures" {
  leg = Leg(ramp(30), :kilometers, :lake, :hut, zigzag())
  expect (leg.hundredths, leg.ascent, leg.descent) == (210, 360, 24)
  expect leg.switchbacks == 20 and leg.steepest_percent == 24.0

  // There, it's 31.5 + 36 + 0.72 minutes. Back, it's 31.5 + 2.4 + 10.8.
  expect (leg.minutes, leg.minutes_back) == (70, 45)
  expect leg.reversed() == Leg(ramp(30), :kilometers, :hut, :lake, zigzag().reversed())
}

test "the same leg in miles and feet takes just as long" {
  // 2,100 m is 1.305 miles, less 20 cm. 360 m is 1,181.1 ft, and 24 m is 78.7 ft.
  leg = Leg(ramp(30), :miles, :lake, :hut, zigzag())
  expect leg == Leg {
    ..Leg(ramp(30), :kilometers, :lake, :hut, zigzag()),
    hundredths: 130,
    ascent: 1_181,
    descent: 79,
  }

  expect leg.reversed() == Leg(ramp(30), :miles, :hut, :lake, zigzag().reversed())
}

test "miles and feet are measured from the trail, and not from the rounded kilometers and meters" {
  // This is 44.7 m long and rises 2.4 m. As 40 m and 2 m, it would be 0.02 mi and 7 ft.
  leg = Leg(ramp(6), :miles, :lake, :hut, [at(0, 0), at(2, 1)])
  expect (leg.hundredths, leg.ascent) == (3, 8)
}

test "scree takes half as long again" {
  loose = Terrain { ..ramp(30), ground: grid.Grid(_ => terrain.Ground.scree) }
  expect Leg(loose, :kilometers, :lake, :hut, zigzag()).minutes == 105
}

test "a right angle isn't a switchback, and a length goes to the nearest 10 m" {
  leg = Leg(plain(), :kilometers, :lake, :hut, [at(0, 0), at(1, 1), at(2, 0)])
  expect (leg.switchbacks, leg.hundredths, leg.minutes) == (0, 6, 5)
}

test "two stops in one place are no distance apart" {
  leg = Leg(plain(), :kilometers, :lake, :hut, [at(3, 3)])
  expect (leg.hundredths, leg.minutes, leg.steepest_percent) == (0, 0, 0.0)
}
