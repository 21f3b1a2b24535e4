import ./landscapes { at, plain, ramp }
import ./terrain { Ground }

test "a step may be exactly as steep as the grade, and not a centimeter more, up or down" {
  var slope = ramp(10)
  expect can_step(slope, 10, at(5, 5), at(6, 5)) and can_step(slope, 10, at(6, 5), at(5, 5))
  slope.heights.set(at(6, 5), slope.heights.at(at(6, 5)) + 1)
  expect not can_step(slope, 10, at(5, 5), at(6, 5))
  expect not can_step(slope, 10, at(6, 5), at(5, 5))
}

test "a slope that's too steep to climb can be crossed at a slant" {
  // That's 8 m up in 82.46 m, or 9.7%.
  expect can_step(ramp(40), 10, at(5, 5), at(6, 9))
  expect not can_step(ramp(40), 9, at(5, 5), at(6, 9))
}

test "a step can't cross, brush, start on or end on a cliff or water" {
  var land = plain()
  land.ground.set(at(6, 5), each(Ground.cliff, Ground.water))
  expect not can_step(land, 40, at(5, 5), at(8, 6))
  expect not can_step(land, 40, at(5, 5), at(6, 6))
  expect not can_step(land, 40, at(5, 5), at(6, 5))
  expect not can_step(land, 40, at(6, 5), at(7, 5))
  expect can_step(land, 40, at(5, 5), at(6, 7))
}

test "a step doesn't leap a gully or tunnel through a ridge" {
  sign = each(-1, 1)
  var land = plain()

  // A third of the way along, the step feels two thirds of this point's height.
  land.heights.set(at(6, 5), 100_000 + sign * 300)
  expect can_step(land, 6, at(5, 5), at(8, 6))
  land.heights.set(at(6, 5), 100_000 + sign * 301)
  expect not can_step(land, 6, at(5, 5), at(8, 6))
}

test "a step doesn't leap a gully that runs almost the same way" {
  var land = plain()
  for x in 6..=7 { land.heights.set(at(x, 6), 100_000 - 300) }
  expect not can_step(land, 6, at(5, 5), at(8, 7))
}

test "a step goes somewhere, and not far" {
  expect not can_step(plain(), 40, at(5, 5), each(at(5, 5), at(7, 5), at(10, 6)))
}
