// The whole walk: the outing's legs, and then those of the way back if it's a round trip.
import ./legs { Leg }
import ./outing { is_chain, is_sound }
import ./steps { Grade }
import ./stops { Places }
import ./terrain { Terrain }

pub spec fn is_itinerary(there: [Leg], is_round_trip: Bool, walk: [Leg]) -> Bool {
  walk.size == (if is_round_trip { 2 } else { 1 }) * there.size and every i in 0..walk.size {
    if i < there.size {
      identical(walk[i], there[i])
    } else {
      walk[i].retraces(there[walk.size - 1 - i])
    }
  }
}

pub fn of(there: [Leg], is_round_trip: Bool) -> List<Leg> {
  claim is_itinerary(there, is_round_trip, result)

  if is_round_trip { there + there.reversed().map(leg => leg.reversed()) } else { there }
}

pub proof fn keeps_the_rules(
  terrain: Terrain,
  grade: Grade,
  places: Places,
  there: [Leg],
  is_round_trip: Bool,
  walk: [Leg],
) {
  require is_chain(there) and every leg in there { is_sound(terrain, grade, places, leg) }
  require is_itinerary(there, is_round_trip, walk)
  claim is_chain(walk) and every leg in walk { is_sound(terrain, grade, places, leg) }

  prove every i in there.size..walk.size { is_sound(terrain, grade, places, walk[i]) } by {
    steps.trails_can_be_retraced(terrain, grade, there[walk.size - 1 - i].trail)
    legs.is_as_long_backward(there[walk.size - 1 - i].trail)
  }
}
