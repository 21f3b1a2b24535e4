// Works out all that the page shows for a plan. This is the slow part, so it runs in a worker.
import ./drawing/captions
import ./drawing/paths
import ./drawing/sheet { Sheet }
import ./rules/legs { Leg }
import ./rules/mountain
import ./rules/outing { Miss, Outing, bad_footing, is_honest }
import ./rules/plan { Plan }
import ./rules/profile { Profile }
import ./rules/reach
import ./rules/signposts { Signpost }
import ./rules/stops { Places, Stop }
import ./rules/terrain { Terrain }

// `itinerary` has the outing's legs, and then those of the way back if it's a round trip.
// `beyond_reach` outlines the land that no trail can get to, but only if a stop has been missed.
pub data Scene {
  plan: Plan,
  terrain: Terrain,
  places: Places,
  outing: Outing,
  itinerary: List<Leg>,
  signposts: List<Signpost>,
  profile: Profile?,
  sheet: Sheet,
  captions: Map<Stop, captions.Side>,
  beyond_reach: Text,
}

export fn survey(plan: Plan) -> Scene {
  claim result.plan == plan
  claim every stop: Stop {
    if plan.place_of(stop) is some(place) { result.places.at(stop) == place }
  }

  claim is_honest(result.terrain, plan.grade, result.places, result.outing)
  claim signposts.are_exact(result.outing.legs, result.signposts)
  claim every i, leg in result.outing.legs { identical(result.itinerary.get(i), some(leg)) }

  terrain = mountain.raise(plan.shape, plan.lake)
  places = Places {
    trailhead: plan.trailhead,
    lake: plan.lake,
    hut: plan.hut,
    summit: terrain.summit(),
  }

  outing = Outing(terrain, plan.grade, plan.dislike, places)
  itinerary = if plan.is_round_trip { legs.there_and_back(outing.legs) } else { outing.legs }
  Scene {
    signposts: signposts.along(outing.legs),
    profile: profile.unroll(terrain, itinerary),
    sheet: Sheet(terrain, plan.shape.seed),
    captions: captions.arrange(terrain, places, outing.legs),
    beyond_reach: if outing.misses.is_empty() { "" } else { outline_beyond_reach(terrain, plan) },
    plan,
    terrain,
    places,
    outing,
    itinerary,
  }
}

fn outline_beyond_reach(terrain: Terrain, plan: Plan) -> Text {
  area = reach.reachable(terrain, plan.grade, plan.trailhead)
  paths.outline(point => not area.at(point))
}

// The stops that were missed, after the trailhead itself if nobody could stand there.
pub fn Scene.problems(self) -> List<Miss> {
  obstacle = bad_footing(@terrain, @places.trailhead) else return @outing.misses
  [Miss { stop: :trailhead, obstacle }] + @outing.misses
}
