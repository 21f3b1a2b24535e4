// Works out all that the page shows for a plan. This is the slow part, so it runs in a worker.
import ./drawing/sheet { Sheet }
import ./rules/mountain
import ./rules/outing { Outing }
import ./rules/plan { Plan }
import ./rules/signposts { Signpost }
import ./rules/stops { Places }
import ./rules/terrain { Terrain }

pub data Scene {
  plan: Plan,
  terrain: Terrain,
  sheet: Sheet,
  places: Places,
  outing: Outing,
  signposts: List<Signpost>,
}

export fn survey(plan: Plan) -> Scene {
  terrain = mountain.raise(plan.shape, plan.lake)
  places = Places {
    trailhead: plan.trailhead,
    lake: plan.lake,
    hut: plan.hut,
    summit: terrain.summit(),
  }

  outing = Outing(terrain, plan.grade, plan.dislike, places)
  Scene {
    plan,
    sheet: Sheet(terrain, plan.shape.seed),
    signposts: signposts.along(outing.legs),
    terrain,
    places,
    outing,
  }
}
