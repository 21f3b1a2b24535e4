import random
import ./drawing/crossings { find_crossing, first_crossed }
import ./rules/grid { Point }
import ./rules/itinerary { Ending }
import ./rules/mountain { Shape }
import ./rules/route { Order, Route }
import ./rules/steps

fn switchbacks(seed: Int, grade: Int) -> Int {
  scene = survey(Plan { grade, shape: Shape { ..Plan {}.shape, seed } })
  expect scene.outing.misses.is_empty()
  scene.itinerary.sum(leg => leg.switchbacks)
}

test "gentler grades stitch in more switchbacks" {
  seed = each(1..=5)
  expect switchbacks(seed, 13) > switchbacks(seed, 20) > switchbacks(seed, 36)
}

fn anywhere(edit rng: random.Rng) -> Point { Point.at_index(rng.below(grid.point_count)) }

fn random_plan(seed: Int) -> Plan {
  var rng = random.new(u64(seed))
  Plan {
    shape: Shape {
      seed,
      height: rng.below(11),
      ridges: rng.below(11),
      cliffs: rng.below(11),
      scree: rng.below(11),
    },
    grade: 6 + rng.below(35),
    dislike: rng.below(11),
    ending: :same_way,
    trailhead: anywhere(edit rng),
    lake: anywhere(edit rng),
    hut: anywhere(edit rng),
  }
}

test "any plan can be surveyed, and its way back keeps the rules too" {
  set_time_limit(3m)
  scene = survey(random_plan(each(0..40)))
  for leg in scene.itinerary {
    expect leg.steepest_percent.round_to(1) <= F64(scene.plan.grade)
    for (from, to) in legs.steps_of(leg.trail) {
      expect steps.can_step(scene.terrain, scene.plan.grade, from, to)
    }
  }
}

// The stops in a random order, of which up to two are skipped, and the route that says so.
fn random_route(seed: Int) -> (List<Stop>, Route) {
  var rng = random.new(u64(seed))
  var stops: List<Stop> = [:lake, :hut, :summit]
  rng.shuffle(edit stops)
  var route = Route { own_order: Order.of(stops) }
  for _ in 0..seed % 3 {
    route = route.toggled(stops.remove(rng.below(stops.size))) else panic("one is left")
  }

  (stops, route)
}

test "any route goes to her stops that are in reach, in her order, and safely home the direct way" {
  set_time_limit(3m)
  seed = each(0..18)
  (chosen, route) = random_route(seed)
  plan = Plan { ..random_plan(seed), route, ending: :direct_way }
  scene = survey(plan)
  area = reach.reachable(scene.terrain, plan.grade, plan.trailhead)
  reached = chosen.filter(stop => area.at(scene.places.at(stop)))
  expect scene.itinerary.map(leg => leg.to)
    == if reached.is_empty() { reached } else { reached + [Stop.trailhead] }
  expect Stop.all.all(stop => scene.is_missed(stop) != area.at(scene.places.at(stop)))
  expect (scene.beyond_reach == "") == (reached == chosen)
  expect scene.terrain == mountain.raise(plan.shape, plan.lake)
  for leg in scene.itinerary {
    expect leg.steepest_percent.round_to(1) <= F64(plan.grade)
    expect first_crossed(scene.sheet.cliffs, paths.through(leg.trail)) is none
  }
}

fn without_figures(leg: Leg) -> Leg { Leg { ..leg, hundredths: 0, ascent: 0, descent: 0 } }

test "the units change a leg's distance, climb and descent, and nothing else about the walk" {
  set_time_limit(3m)
  seed = each(0..9)
  plan = Plan { ..random_plan(seed), route: random_route(seed).1, ending: Ending.all[seed / 3] }
  (before, after) = (survey(plan), survey(Plan { ..plan, units: :miles }))
  expect after.terrain == before.terrain and after.outing.misses == before.outing.misses
  expect after.itinerary.map(without_figures) == before.itinerary.map(without_figures)
  expect after.beyond_reach == before.beyond_reach and after.captions == before.captions
  expect Sheet { ..after.sheet, contours: before.sheet.contours, labels: before.sheet.labels }
    == before.sheet
}

test "no two contours cross on any of these mountains" {
  set_time_limit(2m)
  lines = survey(Plan { ..random_plan(each(0..8)), units: each(Units.all) }).sheet.contours
  expect lines.size > 10 and find_crossing(lines.map(line => line.path)) is none
}

test "no trail is drawn through a cliff's strokes, its outline or the lake's" {
  set_time_limit(3m)
  scene = survey(each([Plan {}] + List.filled_by(16, seed => random_plan(seed))))
  for leg in scene.outing.legs {
    for symbol in [scene.sheet.hachures, scene.sheet.cliffs, scene.sheet.water] {
      expect first_crossed(symbol, paths.through(leg.trail)) is none
    }
  }
}

test "all three stops can be in one place" {
  place = Point { x: 40, y: 80 }
  scene = survey(Plan { trailhead: place, lake: place, hut: place })
  expect scene.itinerary.map(leg => leg.hundredths > 0) == [false, false, true]
  expect scene.profile?.stops.size == 4
}

test "a ring can have no length" {
  place = Point { x: 40, y: 80 }
  route = Route { skips_summit: true }
  scene = survey(Plan { trailhead: place, lake: place, hut: place, route, ending: :direct_way })
  expect scene.itinerary.map(leg => leg.hundredths) == [0, 0, 0] and scene.profile is none
  expect scene.signposts.flat_map(post => post.fingers).count(finger => not finger.points_back) == 6
}
