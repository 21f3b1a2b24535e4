// Works out all that the page shows for a plan. This is the slow part, so it runs in a worker.
import ./drawing/captions
import ./drawing/contour_lines { are_all_contours }
import ./drawing/paths
import ./drawing/sheet { Sheet }
import ./rules/grid { Point }
import ./rules/itinerary { is_itinerary }
import ./rules/legs { Leg }
import ./rules/mountain
import ./rules/outing { Miss, Outing, bad_footing, is_chain, is_honest, is_sound }
import ./rules/plan { Plan }
import ./rules/profile { Profile }
import ./rules/reach
import ./rules/signposts { Signpost }
import ./rules/steps
import ./rules/stops { Places, Stop }
import ./rules/terrain { Terrain }

// `itinerary` has the outing's legs, and then those of the way back if there is one.
// `beyond_reach` outlines the land that no trail can get to, but only if a chosen stop is there.
pub data Scene {
  plan: Plan,
  terrain: Terrain,
  places: Places,
  outing: Outing,
  itinerary: List<Leg>,
  signposts: List<Signpost>,
  profile: Profile?,
  sheet: Sheet,
  captions: Map<Stop, captions.Side>,
  beyond_reach: Text,
}

export fn survey(plan: Plan) -> Scene {
  claim result.plan == plan
  claim every stop: Stop {
    if plan.place_of(stop) is some(place) { result.places.at(stop) == place }
  }

  claim every point: Point { result.terrain.rise(point, result.places.summit) >= 0 }
  claim are_all_contours(result.terrain.heights, plan.units, result.sheet.contours.lines)
  claim is_honest(result.terrain, plan.grade, result.places, plan.route, plan.units, result.outing)
  claim marks_just_those_out_of_reach(result)
  claim signposts.are_exact(result.trails(), result.signposts) and signs_each_stop_once(result)
  claim is_itinerary(result.outing.legs, plan.ending, result.itinerary)
  claim is_chain(result.itinerary)
  claim every leg in result.itinerary {
    is_sound(result.terrain, plan.grade, result.places, plan.units, leg)
  }

  // Whatever the rules above allow, she's never sent anywhere dangerous or the long way round, or
  // left on the mountain.
  claim signposts.are_shortest(result.itinerary, result.signposts)
  claim every leg in result.itinerary { steps.is_safe(result.terrain, plan.grade, leg.trail) }
  claim if plan.ending is not :one_way and result.itinerary.last() is some(leg) {
    leg.to is :trailhead
  }

  terrain = mountain.raise(plan.shape, plan.lake)
  places = Places {
    trailhead: plan.trailhead,
    lake: plan.lake,
    hut: plan.hut,
    summit: terrain.summit(),
  }

  outing = Outing(terrain, plan.grade, plan.dislike, places, plan.route, plan.units)
  walk =
    itinerary.of(terrain, plan.grade, plan.dislike, places, plan.units, outing.legs, plan.ending)
  prove every leg in walk { steps.is_safe(terrain, plan.grade, leg.trail) } by {
    steps.walkable_trails_are_safe(terrain, plan.grade, leg.trail)
  }

  is_thwarted = outing.misses.any(miss => not plan.route.skips(miss.stop))
  scene = Scene {
    signposts: signposts.along(walk[..plan.ending.trail_count(walk.size)]),
    profile: profile.unroll(terrain, plan.units, walk),
    sheet: Sheet(terrain, plan.shape.seed, plan.units),
    captions: captions.arrange(terrain, places, plan.route, walk),
    beyond_reach: if is_thwarted { outline_beyond_reach(terrain, plan) } else { "" },
    plan,
    terrain,
    places,
    outing,
    itinerary: walk,
  }

  proof marks_and_signs_follow_the_outing(scene)
  proof signs_show_the_shortest_ways(scene)
  scene
}

fn outline_beyond_reach(terrain: Terrain, plan: Plan) -> Text {
  area = reach.reachable(terrain, plan.grade, plan.trailhead)
  paths.outline(point => not area.at(point))
}

pub fn Scene.trails(self) -> [Leg] { @itinerary[..@plan.ending.trail_count(@itinerary.size)] }

// Which of these legs of the itinerary is walked on a trail, if any is.
pub fn Scene.leg_on(self, trail: Size, among: [Size]) -> Size? {
  among.first_where(
    leg => leg == trail or (@plan.ending is :same_way and leg == @itinerary.size - 1 - trail)
  )
}

// The chosen stops that were missed, after the trailhead itself if nobody could stand there.
pub fn Scene.problems(self) -> List<Miss> {
  claim every stop: Stop {
    if stop is not :trailhead {
      result.any(miss => miss.stop == stop) == (@is_missed(stop) and not @plan.route.skips(stop))
    }
  }

  claim if @is_missed(:trailhead) { result.any(miss => miss.stop is :trailhead) }

  misses = @outing.misses.filter(miss => not @plan.route.skips(miss.stop))
  obstacle = bad_footing(@terrain, @places.trailhead) else return misses
  [Miss { stop: :trailhead, obstacle }] + misses
}

// Whether a stop is out of reach, even if it's skipped.
pub fn Scene.is_missed(self, stop: Stop) -> Bool {
  if stop is :trailhead {
    not @terrain.can_stand_at(@places.trailhead)
  } else {
    @outing.misses.any(miss => miss.stop == stop)
  }
}

// The rest of this file is for the claims of `survey`.

spec fn marks_just_those_out_of_reach(scene: Scene) -> Bool {
  every stop: Stop {
    scene.is_missed(stop) != reach.is_in_reach(
      scene.terrain,
      scene.plan.grade,
      scene.places.trailhead,
      scene.places.at(stop),
    )
  }
}

// Each stop on the walk has one post, and one finger on each of the other posts. A stop that's
// missed or skipped has neither.
spec fn signs_each_stop_once(scene: Scene) -> Bool {
  every stop: Stop {
    expected = if stop is :trailhead
        or not (scene.is_missed(stop) or scene.plan.route.skips(stop)) {
      1
    } else {
      0
    }

    scene.signposts.count(post => post.at == stop) == expected and every post in scene.signposts {
      post.fingers.count(finger => finger.to == stop) == if post.at == stop { 0 } else { expected }
    }
  }
}

proof fn is_walked_to_or_marked(scene: Scene, stop: Stop) {
  require is_honest(
    scene.terrain, scene.plan.grade, scene.places, scene.plan.route, scene.plan.units, scene.outing,
  )
  claim scene.is_missed(stop) != reach.is_in_reach(
    scene.terrain,
    scene.plan.grade,
    scene.places.trailhead,
    scene.places.at(stop),
  )
  claim scene.outing.legs.count(leg => leg.to == stop)
    == if stop is :trailhead or scene.is_missed(stop) or scene.plan.route.skips(stop) {
      0
    } else {
      1
    }
}

proof fn trails_are_the_outing(scene: Scene) {
  spec there = scene.outing.legs
  spec trails = scene.trails()

  require is_itinerary(there, scene.plan.ending, scene.itinerary)

  claim if scene.plan.ending is :direct_way and there.size > 0 {
    trails.size == there.size + 1
      and identical(trails[..there.size], there[..])
      and trails[there.size].to is :trailhead
  } else {
    identical(trails, there[..])
  }
}

proof fn marks_and_signs_follow_the_outing(scene: Scene) {
  require is_honest(
    scene.terrain, scene.plan.grade, scene.places, scene.plan.route, scene.plan.units, scene.outing,
  )
  require is_itinerary(scene.outing.legs, scene.plan.ending, scene.itinerary)
  require signposts.are_complete(scene.trails(), scene.signposts)
  claim marks_just_those_out_of_reach(scene) and signs_each_stop_once(scene)

  trails_are_the_outing(scene)
  is_walked_to_or_marked(scene, :lake)
  is_walked_to_or_marked(scene, :hut)
  is_walked_to_or_marked(scene, :summit)
}

proof fn signs_show_the_shortest_ways(scene: Scene) {
  require is_honest(
    scene.terrain, scene.plan.grade, scene.places, scene.plan.route, scene.plan.units, scene.outing,
  )
  require is_itinerary(scene.outing.legs, scene.plan.ending, scene.itinerary)
    and is_chain(scene.itinerary)
  require signposts.are_direct(scene.trails(), scene.signposts)
  claim signposts.are_shortest(scene.itinerary, scene.signposts)

  trails_are_the_outing(scene)
  signposts.there_is_no_shortcut(scene.trails(), scene.itinerary, scene.signposts)
}
