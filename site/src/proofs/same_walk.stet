// The proof that the units never change the walk. None of this runs.
part of scene

// Changing the units never changes the land, a trail, which stops are in reach, or a leg's time.
pub proof fn the_units_leave_the_walk_alone(plan: Plan, units: Units) {
  claim if survey(plan) returns before {
    if survey(Plan { ..plan, units }) returns after {
      identical(after.terrain, before.terrain)
        and after.places == before.places
        and (every stop: Stop { after.is_missed(stop) == before.is_missed(stop) })
        and are_same_walk(before.itinerary, after.itinerary)
    }
  }

  if survey(plan) returns before {
    if survey(Plan { ..plan, units }) returns after { the_walk_is_the_same(before, after) }
  }
}

spec fn is_same_leg(one: Leg, other: Leg) -> Bool {
  one.from == other.from
    and one.to == other.to
    and one.trail == other.trail
    and one.minutes == other.minutes
}

spec fn are_same_walk(one: [Leg], other: [Leg]) -> Bool {
  one.size == other.size and every i in 0..one.size { is_same_leg(one[i], other[i]) }
}

spec fn follows_its_plan(scene: Scene) -> Bool {
  has_honest_outing(scene)
    and is_itinerary(scene.outing.legs, scene.plan.ending, scene.itinerary)
    and owes_nothing_to_the_units(scene)
}

proof fn the_walk_is_the_same(one: Scene, other: Scene) {
  require follows_its_plan(one) and follows_its_plan(other)
  require other.plan == Plan { ..one.plan, units: other.plan.units } and other.places == one.places
  claim are_same_walk(one.itinerary, other.itinerary)

  (a, b) = (one.outing.legs, other.outing.legs)
  trails_are_the_outing(one)
  trails_are_the_outing(other)
  prove a.map(leg => leg.to) == b.map(leg => leg.to)
  prove a.size == b.size and every i in 0..a.size { a[i].to == b[i].to }
  prove every i in 0..a.size { a[i].from == b[i].from }
  prove every i in 0..a.size {
    is_same_leg(a[i], b[i]) and a[i].minutes_back == b[i].minutes_back
  }
}

spec fn owes_nothing_to_the_units(scene: Scene) -> Bool {
  identical(scene.terrain, mountain.raise(scene.plan.shape, scene.plan.lake))
    and scene.places.summit == scene.terrain.summit()
    and every leg in scene.trails() {
      is_found(scene.terrain, scene.plan.grade, scene.plan.dislike, scene.places, leg)
    }
}
