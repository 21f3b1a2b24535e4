import random
import ./landscapes { at, plain, ramp, walled_at }
import ./reach
import ./terrain { Ground, Height }

test "a trail on a plain goes straight, and one to its own start has no steps" {
  expect find_trail(plain(), 6, 5, at(5, 5), at(9, 7)) == [at(5, 5), at(7, 6), at(9, 7)]
  expect find_trail(plain(), 6, 5, at(5, 5), at(5, 5)) == [at(5, 5)]
}

test "no trail starts on a cliff, even to stay there" {
  expect find_trail(walled_at(5), 40, 5, at(5, 5), at(5, 5)) is none
}

test "a trail finds the only gap in a cliff" {
  var land = walled_at(8)
  expect find_trail(land, 20, 3, at(5, 5), at(11, 5)) is none
  land.ground.set(at(8, 30), :firm)
  trail = find_trail(land, 20, 3, at(5, 5), at(11, 5)) else panic("there's a gap")
  expect trail.any(point => point.y >= 30)
}

test "a trail skirts a small patch of scree" {
  var land = plain()
  for x in 8..20 { land.ground.set(at(x, 5), :scree) }
  trail = find_trail(land, 20, 0, at(5, 5), at(22, 5)) else panic("it's a plain")
  expect trail.all(point => land.ground.at(point) is :firm)
}

fn reversals(dislike: Dislike) -> Int {
  trail = find_trail(ramp(40), 10, dislike, at(5, 50), at(45, 50)) else panic("it can zigzag")
  var count = 0
  for i in 2..trail.size {
    if (trail[i].y - trail[i - 1].y) * (trail[i - 1].y - trail[i - 2].y) < 0 { count += 1 }
  }

  count
}

test "disliking sharp turns makes for fewer of them" {
  expect reversals(0) > reversals(4) > reversals(10) > 0
}

const yard = 7

// A bumpy corner of the map, with cliffs all round it.
fn random_yard(seed: u64) -> Terrain {
  var rng = random.new(seed)
  grounds: List<Ground> = [:firm, :firm, :firm, :firm, :firm, :scree, :scree, :cliff]
  heights = Grid<Height>(point => 100_000 + point.x * 300 + rng.below(400))
  ground = Grid<Ground>(point => if point.x < yard and point.y < yard {
    grounds[rng.below(8)]
  } else {
    :cliff
  })

  Terrain { heights, ground }
}

fn cost_of(land: Terrain, dislike: Dislike, goal: Point, trail: [Point]) -> Int {
  var cost = 0
  for i in 1..trail.size {
    (from, to) = (trail[i - 1], trail[i])
    cost += distance_cm(from, to) * effort.toll_percent(land, trail[0], goal, to) / 100
    if i > 1 {
      before = (from.x - trail[i - 2].x, from.y - trail[i - 2].y)
      cost += effort.turn_cost(dislike, before, (to.x - from.x, to.y - from.y))
    }
  }

  cost
}

// Keeps the best whole trail for each last step, and extends them until none improves.
fn slow_lowest_cost(
  land: Terrain,
  grade: Grade,
  dislike: Dislike,
  start: Point,
  goal: Point,
) -> Int? {
  var best = Map<(Point, Point), Int>()
  var waiting = Deque<List<Point>>()
  waiting.push_back([start])
  while waiting.pop_front() is some(trail) {
    from = trail[trail.size - 1]
    for i in 0..yard * yard {
      to = at(i % yard, i / yard)
      if not can_step(land, grade, from, to) { continue }
      longer = trail + [to]
      cost = cost_of(land, dislike, goal, longer)
      if best.get((from, to)) is some(known) and known <= cost { continue }
      best[(from, to)] = cost
      waiting.push_back(longer)
    }
  }

  best.keys().filter(step => step.1 == goal).filter_map(step => best.get(step)).min()
}

test "the trail is as cheap as a slow search's, and is found whenever the goal is in reach" {
  seed = each(0..60)
  land = random_yard(u64(seed))
  (grade, dislike) = (Grade(6 + seed % 20), Dislike(seed % 11))
  (start, goal) = (at(0, 3), at(6, seed % yard))
  trail = find_trail(land, grade, dislike, start, goal)
  expect trail.map(found => cost_of(land, dislike, goal, found))
    == slow_lowest_cost(land, grade, dislike, start, goal)
  expect (trail is not none) == reach.reachable(land, grade, start).at(goal)
}
