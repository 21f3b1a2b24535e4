// Works out all that the page shows for a plan. This is the slow part, so it runs in a worker.
import ./drawing/contour_lines { are_all_contours }
import ./drawing/paths
import ./drawing/sheet { Sheet }
import ./layout/captions
import ./layout/markers { Side }
import ./rules/grid { Point }
import ./rules/itinerary { is_itinerary }
import ./rules/legs { Leg }
import ./rules/mountain
import ./rules/outing { Miss, Outing, bad_footing, is_chain, is_found, is_honest, is_sound }
import ./rules/plan { Plan }
import ./rules/profile { Profile }
import ./rules/reach
import ./rules/signposts { Signpost }
import ./rules/steps
import ./rules/stops { Places, Stop }
import ./rules/terrain { Terrain }
import ./rules/units { Units }

// `itinerary` has the outing's legs, and then those of the way back if there is one.
// `captions` has the sides of each marker, best first.
// `beyond_reach` outlines the land that no trail can get to, but only if a chosen stop is there.
pub data Scene {
  plan: Plan,
  terrain: Terrain,
  places: Places,
  outing: Outing,
  itinerary: List<Leg>,
  signposts: List<Signpost>,
  profile: Profile?,
  sheet: Sheet,
  captions: Map<Stop, List<Side>>,
  beyond_reach: Text,
}

export fn survey(plan: Plan) -> Scene {
  claim result.plan == plan
  claim every stop: Stop {
    if plan.place_of(stop) is some(place) { result.places.at(stop) == place }
  }

  claim every point: Point { result.terrain.rise(point, result.places.summit) >= 0 }
  claim are_all_contours(result.terrain.heights, plan.units, result.sheet.contours.lines)
  claim is_honest(result.terrain, plan.grade, result.places, plan.route, plan.units, result.outing)
  claim marks_just_those_out_of_reach(result)
  claim signposts.are_exact(result.trails(), result.signposts) and signs_each_stop_once(result)
  claim is_itinerary(result.outing.legs, plan.ending, result.itinerary)
  claim is_chain(result.itinerary)
  claim owes_nothing_to_the_units(result)
  claim every leg in result.itinerary {
    is_sound(result.terrain, plan.grade, result.places, plan.units, leg)
  }

  // Whatever the rules above allow, she's never sent anywhere dangerous or the long way round, or
  // left on the mountain.
  claim signposts.are_shortest(result.itinerary, result.signposts)
  claim every leg in result.itinerary { steps.is_safe(result.terrain, plan.grade, leg.trail) }
  claim if plan.ending is not :one_way and result.itinerary.last() is some(leg) {
    leg.to is :trailhead
  }

  terrain = mountain.raise(plan.shape, plan.lake)
  places = Places {
    trailhead: plan.trailhead,
    lake: plan.lake,
    hut: plan.hut,
    summit: terrain.summit(),
  }

  outing = Outing(terrain, plan.grade, plan.dislike, places, plan.route, plan.units)
  walk =
    itinerary.of(terrain, plan.grade, plan.dislike, places, plan.units, outing.legs, plan.ending)
  prove every leg in walk { steps.is_safe(terrain, plan.grade, leg.trail) } by {
    steps.walkable_trails_are_safe(terrain, plan.grade, leg.trail)
  }

  is_thwarted = outing.misses.any(miss => not plan.route.skips(miss.stop))
  scene = Scene {
    signposts: signposts.along(walk[..plan.ending.trail_count(walk.size)]),
    profile: profile.unroll(terrain, plan.units, walk),
    sheet: Sheet(terrain, plan.shape.seed, plan.units),
    captions: captions.rank(terrain, places, plan.route, walk),
    beyond_reach: if is_thwarted { outline_beyond_reach(terrain, plan) } else { "" },
    plan,
    terrain,
    places,
    outing,
    itinerary: walk,
  }

  proof marks_and_signs_follow_the_outing(scene)
  proof signs_show_the_shortest_ways(scene)
  scene
}

fn outline_beyond_reach(terrain: Terrain, plan: Plan) -> Text {
  area = reach.reachable(terrain, plan.grade, plan.trailhead)
  paths.outline(point => not area.at(point))
}

pub fn Scene.trails(self) -> [Leg] { @itinerary[..@plan.ending.trail_count(@itinerary.size)] }

// Which of these legs of the itinerary is walked on a trail, if any is.
pub fn Scene.leg_on(self, trail: Size, among: [Size]) -> Size? {
  among.first_where(
    leg => leg == trail or (@plan.ending is :same_way and leg == @itinerary.size - 1 - trail)
  )
}

// The chosen stops that were missed, after the trailhead itself if nobody could stand there.
pub fn Scene.problems(self) -> List<Miss> {
  claim every stop: Stop {
    if stop is not :trailhead {
      result.any(miss => miss.stop == stop) == (@is_missed(stop) and not @plan.route.skips(stop))
    }
  }

  claim if @is_missed(:trailhead) { result.any(miss => miss.stop is :trailhead) }

  misses = @outing.misses.filter(miss => not @plan.route.skips(miss.stop))
  obstacle = bad_footing(@terrain, @places.trailhead) else return misses
  [Miss { stop: :trailhead, obstacle }] + misses
}

// Whether a stop is out of reach, even if it's skipped.
pub fn Scene.is_missed(self, stop: Stop) -> Bool {
  if stop is :trailhead {
    not @terrain.can_stand_at(@places.trailhead)
  } else {
    @outing.misses.any(miss => miss.stop == stop)
  }
}

// Changing the units never changes the land, a trail, which stops are in reach, or a leg's time.
pub proof fn the_units_leave_the_walk_alone(plan: Plan, units: Units) {
  claim if survey(plan) returns before {
    if survey(Plan { ..plan, units }) returns after {
      identical(after.terrain, before.terrain)
        and after.places == before.places
        and (every stop: Stop { after.is_missed(stop) == before.is_missed(stop) })
        and are_same_walk(before.itinerary, after.itinerary)
    }
  }

  if survey(plan) returns before {
    if survey(Plan { ..plan, units }) returns after { the_walk_is_the_same(before, after) }
  }
}

// The rest of this file is for the claims above.

spec fn is_same_leg(one: Leg, other: Leg) -> Bool {
  one.from == other.from
    and one.to == other.to
    and one.trail == other.trail
    and one.minutes == other.minutes
}

spec fn are_same_walk(one: [Leg], other: [Leg]) -> Bool {
  one.size == other.size and every i in 0..one.size { is_same_leg(one[i], other[i]) }
}

spec fn follows_its_plan(scene: Scene) -> Bool {
  is_honest(
    scene.terrain, scene.plan.grade, scene.places, scene.plan.route, scene.plan.units, scene.outing,
  )
    and is_itinerary(scene.outing.legs, scene.plan.ending, scene.itinerary)
    and owes_nothing_to_the_units(scene)
}

proof fn the_walk_is_the_same(one: Scene, other: Scene) {
  require follows_its_plan(one) and follows_its_plan(other)
  require other.plan == Plan { ..one.plan, units: other.plan.units } and other.places == one.places
  claim are_same_walk(one.itinerary, other.itinerary)

  (a, b) = (one.outing.legs, other.outing.legs)
  trails_are_the_outing(one)
  trails_are_the_outing(other)
  prove a.map(leg => leg.to) == b.map(leg => leg.to)
  prove a.size == b.size and every i in 0..a.size { a[i].to == b[i].to }
  prove every i in 0..a.size { a[i].from == b[i].from }
  prove every i in 0..a.size {
    is_same_leg(a[i], b[i]) and a[i].minutes_back == b[i].minutes_back
  }
}

spec fn owes_nothing_to_the_units(scene: Scene) -> Bool {
  identical(scene.terrain, mountain.raise(scene.plan.shape, scene.plan.lake))
    and scene.places.summit == scene.terrain.summit()
    and every leg in scene.trails() {
      is_found(scene.terrain, scene.plan.grade, scene.plan.dislike, scene.places, leg)
    }
}

spec fn marks_just_those_out_of_reach(scene: Scene) -> Bool {
  every stop: Stop {
    scene.is_missed(stop) != reach.is_in_reach(
      scene.terrain,
      scene.plan.grade,
      scene.places.trailhead,
      scene.places.at(stop),
    )
  }
}

// Each stop on the walk has one post, and one finger on each of the other posts. A stop that's
// missed or skipped has neither.
spec fn signs_each_stop_once(scene: Scene) -> Bool {
  every stop: Stop {
    expected = if stop is :trailhead
        or not (scene.is_missed(stop) or scene.plan.route.skips(stop)) {
      1
    } else {
      0
    }

    scene.signposts.count(post => post.at == stop) == expected and every post in scene.signposts {
      post.fingers.count(finger => finger.to == stop) == if post.at == stop { 0 } else { expected }
    }
  }
}

proof fn is_walked_to_or_marked(scene: Scene, stop: Stop) {
  require is_honest(
    scene.terrain, scene.plan.grade, scene.places, scene.plan.route, scene.plan.units, scene.outing,
  )
  claim scene.is_missed(stop) != reach.is_in_reach(
    scene.terrain,
    scene.plan.grade,
    scene.places.trailhead,
    scene.places.at(stop),
  )
  claim scene.outing.legs.count(leg => leg.to == stop)
    == if stop is :trailhead or scene.is_missed(stop) or scene.plan.route.skips(stop) {
      0
    } else {
      1
    }
}

proof fn trails_are_the_outing(scene: Scene) {
  spec there = scene.outing.legs
  spec trails = scene.trails()

  require is_itinerary(there, scene.plan.ending, scene.itinerary)

  claim if scene.plan.ending is :direct_way and there.size > 0 {
    trails.size == there.size + 1
      and identical(trails[..there.size], there[..])
      and trails[there.size].to is :trailhead
  } else {
    identical(trails, there[..])
  }
}

proof fn marks_and_signs_follow_the_outing(scene: Scene) {
  require is_honest(
    scene.terrain, scene.plan.grade, scene.places, scene.plan.route, scene.plan.units, scene.outing,
  )
  require is_itinerary(scene.outing.legs, scene.plan.ending, scene.itinerary)
  require signposts.are_complete(scene.trails(), scene.signposts)
  claim marks_just_those_out_of_reach(scene) and signs_each_stop_once(scene)

  trails_are_the_outing(scene)
  is_walked_to_or_marked(scene, :lake)
  is_walked_to_or_marked(scene, :hut)
  is_walked_to_or_marked(scene, :summit)
}

proof fn signs_show_the_shortest_ways(scene: Scene) {
  require is_honest(
    scene.terrain, scene.plan.grade, scene.places, scene.plan.route, scene.plan.units, scene.outing,
  )
  require is_itinerary(scene.outing.legs, scene.plan.ending, scene.itinerary)
    and is_chain(scene.itinerary)
  require signposts.are_direct(scene.trails(), scene.signposts)
  claim signposts.are_shortest(scene.itinerary, scene.signposts)

  trails_are_the_outing(scene)
  signposts.there_is_no_shortcut(scene.trails(), scene.itinerary, scene.signposts)
}
