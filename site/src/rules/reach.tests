import ./landscapes { at, ramp, walled_at }

test "a cliff shuts off the land behind it, unless it has a gap" {
  var land = walled_at(20)
  area = reachable(land, 40, at(5, 5))
  expect area.at(at(19, 110)) and not area.at(at(20, 5)) and not area.at(at(21, 5))
  expect grade_needed(land, each(6, 40), at(5, 5), at(21, 5)) is none

  land.ground.set(at(20, 90), :scree)
  expect reachable(land, 6, at(5, 5)).at(at(21, 5))
}

test "the grade needed is the gentlest that gets there" {
  // The most slanting step goes 1 east for 4 south, so it climbs 60% / √17, or 14.6%.
  expect grade_needed(ramp(60), each(6, 14), at(5, 5), at(30, 5)) == 15
}
