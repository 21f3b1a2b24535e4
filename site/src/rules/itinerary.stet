// The whole walk: the outing's legs, and then those of the way back if there is one.
import ./effort { Dislike }
import ./legs { Leg }
import ./outing { is_chain, is_sound }
import ./reach { is_in_reach }
import ./steps { Grade }
import ./stops { Places }
import ./terrain { Terrain }
import ./units { Units }

pub table Ending | label: Str {
  one_way        | "One way"
  same_way       | "Back the same way"
  direct_way     | "Back the direct way"
}

// How many of a walk's legs are drawn and signed. The same way back needs no trails of its own.
pub fn Ending.trail_count(self, leg_count: Size) -> Size {
  if self is :same_way { leg_count / 2 } else { leg_count }
}

pub spec fn is_itinerary(there: [Leg], ending: Ending, walk: [Leg]) -> Bool {
  legs_back = match ending {
    :one_way => 0
    :same_way => there.size
    :direct_way => min(there.size, 1)
  }

  walk.size == there.size + legs_back and every i in 0..walk.size {
    if i < there.size {
      identical(walk[i], there[i])
    } else if ending is :same_way {
      walk[i].retraces(there[walk.size - 1 - i])
    } else {
      walk[i].from == there[i - 1].to and walk[i].to is :trailhead
    }
  }
}

pub fn of(
  terrain: Terrain,
  grade: Grade,
  dislike: Dislike,
  places: Places,
  units: Units,
  there: [Leg],
  ending: Ending,
) -> List<Leg> {
  proved require is_chain(there) and every leg in there {
    is_sound(terrain, grade, places, units, leg)
      and is_in_reach(terrain, grade, places.trailhead, places.at(leg.to))
  }

  claim is_itinerary(there, ending, result)
  claim if ending is :direct_way and result.last() is some(leg) {
    outing.is_found(terrain, grade, dislike, places, leg)
  }

  claim is_chain(result) and every leg in result { is_sound(terrain, grade, places, units, leg) }

  last = there.last() else return []
  match ending {
    :one_way => there
    :same_way => there_and_back(terrain, grade, places, units, there)
    :direct_way =>
      there + [outing.find_leg(terrain, grade, dislike, places, units, last.to, :trailhead)]
  }
}

fn there_and_back(
  terrain: Terrain,
  grade: Grade,
  places: Places,
  units: Units,
  there: [Leg],
) -> List<Leg> {
  proved require is_chain(there)
    and every leg in there { is_sound(terrain, grade, places, units, leg) }
  claim is_itinerary(there, :same_way, result)
  claim is_chain(result) and every leg in result { is_sound(terrain, grade, places, units, leg) }

  walk = there + there.reversed().map(leg => leg.reversed())
  prove every i in there.size..walk.size { is_sound(terrain, grade, places, units, walk[i]) } by {
    steps.trails_can_be_retraced(terrain, grade, there[walk.size - 1 - i].trail)
    legs.is_as_long_backward(there[walk.size - 1 - i].trail)
  }

  walk
}
