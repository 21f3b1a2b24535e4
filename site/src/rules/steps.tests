import random
import ./landscapes { at, plain, ramp }
import ./terrain { Ground }

test "a step may be exactly as steep as the grade, and not a centimeter more, up or down" {
  var slope = ramp(10)
  expect can_step(slope, 10, at(5, 5), at(6, 5)) and can_step(slope, 10, at(6, 5), at(5, 5))
  slope.heights.set(at(6, 5), slope.heights.at(at(6, 5)) + 1)
  expect not can_step(slope, 10, at(5, 5), at(6, 5))
  expect not can_step(slope, 10, at(6, 5), at(5, 5))
}

test "a slope that's too steep to climb can be crossed at a slant" {
  // That's 8 m up in 82.46 m, or 9.7%.
  expect can_step(ramp(40), 10, at(5, 5), at(6, 9))
  expect not can_step(ramp(40), 9, at(5, 5), at(6, 9))
}

test "a step can't cross, brush, start on or end on a cliff or water" {
  var land = plain()
  land.ground.set(at(6, 5), each(Ground.cliff, Ground.water))
  expect not can_step(land, 40, at(5, 5), at(8, 6))
  expect not can_step(land, 40, at(5, 5), at(6, 6))
  expect not can_step(land, 40, at(5, 5), at(6, 5))
  expect not can_step(land, 40, at(6, 5), at(7, 5))
  expect can_step(land, 40, at(5, 5), at(6, 7))
}

test "a step doesn't leap a gully or tunnel through a ridge" {
  sign = each(-1, 1)
  var land = plain()

  // A third of the way along, the step feels two thirds of this point's height.
  land.heights.set(at(6, 5), 100_000 + sign * 300)
  expect can_step(land, 6, at(5, 5), at(8, 6))
  land.heights.set(at(6, 5), 100_000 + sign * 301)
  expect not can_step(land, 6, at(5, 5), at(8, 6))
}

test "a step doesn't leap a gully that runs almost the same way" {
  var land = plain()
  for x in 6..=7 { land.heights.set(at(x, 6), 100_000 - 300) }
  expect not can_step(land, 6, at(5, 5), at(8, 7))
}

// How far a step is above or below the ground, where it passes between two neighboring points.
fn gap_between(land: Terrain, from: Point, to: Point, a: Point, b: Point) -> F64? {
  across = F64((to.x - from.x) * (b.y - a.y) - (to.y - from.y) * (b.x - a.x))
  if across == 0.0 { return none }

  walked = F64((a.x - from.x) * (b.y - a.y) - (a.y - from.y) * (b.x - a.x)) / across
  from_a = F64((a.x - from.x) * (to.y - from.y) - (a.y - from.y) * (to.x - from.x)) / across
  if not (0.0 <= walked <= 1.0 and 0.0 <= from_a <= 1.0) { return none }

  ground = F64(land.rise(from, a)) + from_a * F64(land.rise(a, b))
  (ground - walked * F64(land.rise(from, to))).abs().round_to(6)
}

test "a gentle step is allowed just if it's within 2 m of the ground at every line of the grid" {
  var rng = random.new(u64(each(0..40)))
  var land = plain()
  from = at(5, 5)
  nearby = List.filled_by(81, i => at(1 + i % 9, 1 + i / 9))
  for to in nearby.filter(point => can_step(land, 6, from, point)) {
    for point in nearby { land.heights.set(point, 100_000 + rng.below(500)) }
    gaps = nearby.flat_map(
      a => [at(a.x + 1, a.y), at(a.x, a.y + 1)].filter_map(b => gap_between(land, from, to, a, b))
    )
    expect can_step(land, 40, from, to) == gaps.all(gap => gap <= 200.0)
  }
}

test "there are 48 steps from a point on a plain, and the longest is 100 m" {
  land = plain()
  ends = grid.all_points().filter(to => can_step(land, 6, at(50, 50), to))
  expect ends.size == 48 and ends.map(to => grid.distance_cm(at(50, 50), to)).max() == 10_000
}

test "a step goes somewhere, and not far" {
  expect not can_step(plain(), 40, at(5, 5), each(at(5, 5), at(7, 5), at(10, 6)))
}
