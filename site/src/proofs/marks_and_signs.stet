// The proof that a scene's marks and signposts follow from its outing. None of this runs.
part of scene

spec fn has_honest_outing(scene: Scene) -> Bool {
  is_honest(
    scene.terrain, scene.plan.grade, scene.places, scene.plan.route, scene.plan.units, scene.outing,
  )
}

spec fn marks_just_those_out_of_reach(scene: Scene) -> Bool {
  every stop: Stop {
    scene.is_missed(stop) != reach.is_in_reach(
      scene.terrain,
      scene.plan.grade,
      scene.places.trailhead,
      scene.places.at(stop),
    )
  }
}

// Each stop on the walk has one post, and one finger on each of the other posts. A stop that's
// missed or skipped has neither.
spec fn signs_each_stop_once(scene: Scene) -> Bool {
  every stop: Stop {
    expected = if stop is :trailhead
        or not (scene.is_missed(stop) or scene.plan.route.skips(stop)) {
      1
    } else {
      0
    }

    scene.signposts.count(post => post.at == stop) == expected and every post in scene.signposts {
      post.fingers.count(finger => finger.to == stop) == if post.at == stop { 0 } else { expected }
    }
  }
}

proof fn is_walked_to_or_marked(scene: Scene, stop: Stop) {
  require has_honest_outing(scene)
  claim scene.is_missed(stop) != reach.is_in_reach(
    scene.terrain,
    scene.plan.grade,
    scene.places.trailhead,
    scene.places.at(stop),
  )
  claim scene.outing.legs.count(leg => leg.to == stop)
    == if stop is :trailhead or scene.is_missed(stop) or scene.plan.route.skips(stop) {
      0
    } else {
      1
    }
}

proof fn trails_are_the_outing(scene: Scene) {
  spec there = scene.outing.legs
  spec trails = scene.trails()

  require is_itinerary(there, scene.plan.ending, scene.itinerary)

  claim if scene.plan.ending is :direct_way and there.size > 0 {
    trails.size == there.size + 1
      and identical(trails[..there.size], there[..])
      and trails[there.size].to is :trailhead
  } else {
    identical(trails, there[..])
  }
}

proof fn marks_and_signs_follow_the_outing(scene: Scene) {
  require has_honest_outing(scene)
  require is_itinerary(scene.outing.legs, scene.plan.ending, scene.itinerary)
  require signposts.are_complete(scene.trails(), scene.signposts)
  claim marks_just_those_out_of_reach(scene) and signs_each_stop_once(scene)

  trails_are_the_outing(scene)
  is_walked_to_or_marked(scene, :lake)
  is_walked_to_or_marked(scene, :hut)
  is_walked_to_or_marked(scene, :summit)
}

proof fn signs_show_the_shortest_ways(scene: Scene) {
  require has_honest_outing(scene)
  require is_itinerary(scene.outing.legs, scene.plan.ending, scene.itinerary)
    and is_chain(scene.itinerary)
  require signposts.span_the_gaps(scene.trails(), scene.signposts)
  claim signposts.are_shortest(scene.itinerary, scene.signposts)

  trails_are_the_outing(scene)
  signposts.there_is_no_shortcut(scene.trails(), scene.itinerary, scene.signposts)
}
