// Works out all that the page shows for a plan. This is the slow part, so it runs in a worker.
import ./drawing/contour_lines { are_all_contours }
import ./drawing/paths
import ./drawing/sheet { Sheet }
import ./layout/captions
import ./layout/markers { Side }
import ./rules/grid { Point }
import ./rules/itinerary { is_itinerary }
import ./rules/legs { Leg }
import ./rules/mountain
import ./rules/outing { Miss, Outing, bad_footing, is_chain, is_found, is_honest, is_sound }
import ./rules/plan { Plan }
import ./rules/profile { Profile }
import ./rules/reach
import ./rules/signposts { Signpost }
import ./rules/steps
import ./rules/stops { Places, Stop }
import ./rules/terrain { Terrain }
import ./rules/units { Units }

part proofs/marks_and_signs, proofs/same_walk

// `itinerary` has the outing's legs, and then those of the way back if there is one.
// `captions` has the sides of each marker, best first.
// `beyond_reach` outlines the land that no trail can get to, but only if a chosen stop is there.
pub data Scene {
  plan: Plan,
  terrain: Terrain,
  places: Places,
  outing: Outing,
  itinerary: List<Leg>,
  signposts: List<Signpost>,
  profile: Profile?,
  sheet: Sheet,
  captions: Map<Stop, List<Side>>,
  beyond_reach: Text,
}

export fn survey(plan: Plan) -> Scene {
  claim result.plan == plan
  claim every stop: Stop {
    if plan.place_of(stop) is some(place) { result.places.at(stop) == place }
  }

  claim every point: Point { result.terrain.rise(point, result.places.summit) >= 0 }
  claim are_all_contours(result.terrain.heights, plan.units, result.sheet.contours)
  claim is_honest(result.terrain, plan.grade, result.places, plan.route, plan.units, result.outing)
  claim marks_just_those_out_of_reach(result)
  claim signposts.are_exact(result.trails(), result.signposts) and signs_each_stop_once(result)
  claim is_itinerary(result.outing.legs, plan.ending, result.itinerary)
  claim is_chain(result.itinerary)
  claim owes_nothing_to_the_units(result)
  claim every leg in result.itinerary {
    is_sound(result.terrain, plan.grade, result.places, plan.units, leg)
  }

  // Whatever the rules above allow, she's never sent anywhere dangerous or the long way round, or
  // left on the mountain.
  claim signposts.are_shortest(result.itinerary, result.signposts)
  claim every leg in result.itinerary { steps.is_safe(result.terrain, plan.grade, leg.trail) }
  claim if plan.ending is not :one_way and result.itinerary.last() is some(leg) {
    leg.to is :trailhead
  }

  terrain = mountain.raise(plan.shape, plan.lake)
  places = Places {
    trailhead: plan.trailhead,
    lake: plan.lake,
    hut: plan.hut,
    summit: terrain.summit(),
  }

  outing = Outing(terrain, plan.grade, plan.dislike, places, plan.route, plan.units)
  walk =
    itinerary.of(terrain, plan.grade, plan.dislike, places, plan.units, outing.legs, plan.ending)
  prove every leg in walk { steps.is_safe(terrain, plan.grade, leg.trail) } by {
    steps.walkable_trails_are_safe(terrain, plan.grade, leg.trail)
  }

  is_thwarted = not outing.chosen_misses(plan.route).is_empty()
  scene = Scene {
    signposts: signposts.along(walk[..plan.ending.trail_count(walk.size)]),
    profile: profile.unroll(terrain, plan.units, walk),
    sheet: Sheet(terrain, plan.shape.seed, plan.units),
    captions: captions.rank(terrain, places, plan.route, walk),
    beyond_reach: if is_thwarted { outline_beyond_reach(terrain, plan) } else { "" },
    plan,
    terrain,
    places,
    outing,
    itinerary: walk,
  }

  proof marks_and_signs_follow_the_outing(scene)
  proof signs_show_the_shortest_ways(scene)
  scene
}

fn outline_beyond_reach(terrain: Terrain, plan: Plan) -> Text {
  area = reach.reachable(terrain, plan.grade, plan.trailhead)
  paths.outline(point => not area.at(point))
}

pub fn Scene.trails(self) -> [Leg] { @itinerary[..@plan.ending.trail_count(@itinerary.size)] }

// Which of these legs of the itinerary is walked on a trail, if any is.
pub fn Scene.leg_on(self, trail: Size, among: [Size]) -> Size? {
  among.first_where(
    leg => leg == trail or (@plan.ending is :same_way and leg == @itinerary.size - 1 - trail)
  )
}

// The chosen stops that were missed, after the trailhead itself if nobody could stand there.
pub fn Scene.problems(self) -> List<Miss> {
  claim every stop: Stop {
    if stop is not :trailhead {
      result.any(miss => miss.stop == stop) == (@is_missed(stop) and not @plan.route.skips(stop))
    }
  }

  claim if @is_missed(:trailhead) { result.any(miss => miss.stop is :trailhead) }

  misses = @outing.chosen_misses(@plan.route)
  obstacle = bad_footing(@terrain, @places.trailhead) else return misses
  [Miss { stop: :trailhead, obstacle }] + misses
}

// Whether a stop is out of reach, even if it's skipped.
pub fn Scene.is_missed(self, stop: Stop) -> Bool {
  if stop is :trailhead {
    not @terrain.can_stand_at(@places.trailhead)
  } else {
    @outing.misses.any(miss => miss.stop == stop)
  }
}
