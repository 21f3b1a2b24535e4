import random
import ./drawing/crossings { find_crossing, first_crossed }
import ./rules/grid { Point }
import ./rules/mountain { Shape }
import ./rules/steps

fn switchbacks(seed: Int, grade: Int) -> Int {
  scene = survey(Plan { grade, shape: Shape { ..Plan {}.shape, seed } })
  expect scene.outing.misses.is_empty()
  scene.itinerary.sum(leg => leg.switchbacks)
}

test "gentler grades stitch in more switchbacks" {
  seed = each(1..=5)
  expect switchbacks(seed, 13) > switchbacks(seed, 20) > switchbacks(seed, 36)
}

fn anywhere(edit rng: random.Rng) -> Point { Point.at_index(rng.below(grid.point_count)) }

fn random_plan(seed: Int) -> Plan {
  var rng = random.new(u64(seed))
  Plan {
    shape: Shape {
      seed,
      height: rng.below(11),
      ridges: rng.below(11),
      cliffs: rng.below(11),
      scree: rng.below(11),
    },
    grade: 6 + rng.below(35),
    dislike: rng.below(11),
    ending: :same_way,
    trailhead: anywhere(edit rng),
    lake: anywhere(edit rng),
    hut: anywhere(edit rng),
  }
}

test "any plan can be surveyed, and its way back keeps the rules too" {
  set_time_limit(3m)
  scene = survey(random_plan(each(0..40)))
  for leg in scene.itinerary {
    expect leg.steepest_percent.round_to(1) <= F64(scene.plan.grade)
    for (from, to) in legs.steps_of(leg.trail) {
      expect steps.can_step(scene.terrain, scene.plan.grade, from, to)
    }
  }
}

test "no two contours cross on any of these mountains" {
  set_time_limit(2m)
  lines = survey(random_plan(each(0..8))).sheet.contours.lines
  expect lines.size > 10 and find_crossing(lines.map(line => line.path)) is none
}

test "no trail is drawn through a cliff's strokes, its outline or the lake's" {
  set_time_limit(3m)
  scene = survey(each([Plan {}] + List.filled_by(16, seed => random_plan(seed))))
  for leg in scene.outing.legs {
    for symbol in [scene.sheet.hachures, scene.sheet.cliffs, scene.sheet.water] {
      expect first_crossed(symbol, paths.through(leg.trail)) is none
    }
  }
}

test "all three stops can be in one place" {
  place = Point { x: 40, y: 80 }
  scene = survey(Plan { trailhead: place, lake: place, hut: place })
  expect scene.itinerary.map(leg => leg.decameters > 0) == [false, false, true]
  expect scene.profile?.stops.size == 4
}
