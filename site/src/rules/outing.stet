// Joins the stops into one walk, and accounts for any that it has to leave out.
import ./effort { Dislike }
import ./grid { Point }
import ./legs { Leg }
import ./reach { is_in_reach }
import ./route { Route }
import ./search
import ./steps { Grade, is_walkable }
import ./stops { Places, Stop }
import ./terrain { Terrain }
import ./units { Units }

pub type Obstacle = on_cliff | under_water | no_start | too_steep(needs: Grade) | cut_off
pub data Miss { key stop: Stop, obstacle: Obstacle }

// `misses` has every stop that's out of reach, even if it's skipped.
pub data Outing { legs: List<Leg>, misses: List<Miss> }

// The misses that count, which leaves out the stops that she skips anyway.
pub fn Outing.chosen_misses(self, route: Route) -> List<Miss> {
  @misses.filter(miss => not route.skips(miss.stop))
}

pub spec fn is_sound(
  terrain: Terrain,
  grade: Grade,
  places: Places,
  units: Units,
  leg: Leg,
) -> Bool {
  leg.trail.first() == places.at(leg.from)
    and leg.trail.last() == places.at(leg.to)
    and is_walkable(terrain, grade, leg.trail)
    and leg.is_measured(units)
}

// Its trail is the one that the search finds between its stops. The units have no part in this.
pub spec fn is_found(
  terrain: Terrain,
  grade: Grade,
  dislike: Dislike,
  places: Places,
  leg: Leg,
) -> Bool {
  search.find_trail(terrain, grade, dislike, places.at(leg.from), places.at(leg.to)) == leg.trail
    and leg.is_timed(terrain)
}

// The first leg leaves the trailhead, and each of the others leaves from the end of the one before.
pub spec fn is_chain(legs: [Leg]) -> Bool {
  every i in 0..legs.size {
    legs[i].from == if i == 0 { Stop.trailhead } else { legs[i - 1].to }
  }
}

// Whether the way out should have a leg to this stop.
pub spec fn is_due(
  terrain: Terrain,
  grade: Grade,
  places: Places,
  route: Route,
  stop: Stop,
) -> Bool {
  stop is not :trailhead
    and not route.skips(stop)
    and is_in_reach(terrain, grade, places.trailhead, places.at(stop))
}

// The legs go to just the chosen stops that are in reach, once each and in order. A stop is missed
// just if it's out of reach, and the reason that's given is true.
pub spec fn is_honest(
  terrain: Terrain,
  grade: Grade,
  places: Places,
  route: Route,
  units: Units,
  outing: Outing,
) -> Bool {
  is_chain(outing.legs)
    and (every leg in outing.legs { is_sound(terrain, grade, places, units, leg) })
    and outing.legs.map(leg => leg.to) == route.order(terrain, places)
      .stops()
      .filter(stop => is_due(terrain, grade, places, route, stop))
    and (every stop: Stop {
      outing.legs.count(leg => leg.to == stop)
        == if is_due(terrain, grade, places, route, stop) { 1 } else { 0 }
    })
    and (every stop: Stop {
      is_reached = is_in_reach(terrain, grade, places.trailhead, places.at(stop))
      outing.misses.count(miss => miss.stop == stop)
        == if stop is :trailhead or is_reached { 0 } else { 1 }
    })
    and (every miss in outing.misses {
      is_the_reason(terrain, places.trailhead, places.at(miss.stop), miss.obstacle)
    })
}

pub fn Outing.new(
  terrain: Terrain,
  grade: Grade,
  dislike: Dislike,
  places: Places,
  route: Route,
  units: Units,
) -> Outing {
  claim is_honest(terrain, grade, places, route, units, result)
  claim every leg in result.legs { is_found(terrain, grade, dislike, places, leg) }

  area = reach.reachable(terrain, grade, places.trailhead)
  var outing = Outing { legs: [], misses: [] }
  var from = Stop.trailhead
  order = route.order(terrain, places).stops()
  for done, to in order {
    invariant from == (outing.legs.last()?.to else Stop.trailhead)
    invariant outing.legs.map(leg => leg.to)
      == order[..done].filter(stop => is_due(terrain, grade, places, route, stop))
    invariant every stop: Stop {
      outing.legs.count(leg => leg.to == stop)
        == if is_due(terrain, grade, places, route, stop) {
          order[..done].count_of(stop)
        } else {
          0
        }
    }

    invariant every stop: Stop {
      outing.misses.count(miss => miss.stop == stop)
        == if area.at(places.at(stop)) { 0 } else { order[..done].count_of(stop) }
    }

    if not area.at(places.at(to)) {
      outing.misses.push(Miss {
        stop: to,
        obstacle: obstacle(terrain, grade, places.trailhead, places.at(to)),
      })
    } else if not route.skips(to) {
      outing.legs.push(find_leg(terrain, grade, dislike, places, units, from, to))
      from = to
    }
  }

  outing
}

pub fn find_leg(
  terrain: Terrain,
  grade: Grade,
  dislike: Dislike,
  places: Places,
  units: Units,
  from: Stop,
  to: Stop,
) -> Leg {
  proved require is_in_reach(terrain, grade, places.trailhead, places.at(from))
  proved require is_in_reach(terrain, grade, places.trailhead, places.at(to))
  claim result.from == from and result.to == to and is_sound(terrain, grade, places, units, result)
  claim is_found(terrain, grade, dislike, places, result)

  (start, goal) = (places.at(from), places.at(to))
  trail = search.find_trail(terrain, grade, dislike, start, goal)

  // The search can't fail, since at worst she could go back by way of the trailhead.
  proof reach.places_in_reach_are_joined(terrain, grade, places.trailhead, start, goal)

  // The claim above says nothing of a call that panics, so this rules out the panic below.
  prove trail is not none
  Leg(terrain, units, from, to, trail else panic("both stops are in reach"))
}

// Why nobody can stand at a point, if that's so.
pub fn bad_footing(terrain: Terrain, point: Point) -> Obstacle? {
  match terrain.ground.at(point) {
    :cliff => :on_cliff
    :water => :under_water
    :firm | :scree => none
  }
}

spec fn is_the_reason(terrain: Terrain, start: Point, goal: Point, reason: Obstacle) -> Bool {
  match reason {
    :on_cliff => terrain.ground.at(goal) is :cliff
    :under_water => terrain.ground.at(goal) is :water
    :no_start => terrain.ground.at(start) is :cliff | :water
    :too_steep(needs) => every grade: Grade {
      is_in_reach(terrain, grade, start, goal) == (grade >= needs)
    }
    :cut_off => every grade: Grade { not is_in_reach(terrain, grade, start, goal) }
  }
}

fn obstacle(terrain: Terrain, grade: Grade, start: Point, goal: Point) -> Obstacle {
  proved require not is_in_reach(terrain, grade, start, goal)
  claim is_the_reason(terrain, start, goal, result)

  if bad_footing(terrain, goal) is some(footing) { return footing }
  if bad_footing(terrain, start) is not none { return :no_start }
  needs = reach.grade_needed(terrain, grade, start, goal) else return :cut_off
  :too_steep(needs)
}
