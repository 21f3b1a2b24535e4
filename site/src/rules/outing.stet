// Joins the stops into one walk, and accounts for any that it has to leave out.
import ./effort { Dislike }
import ./grid { Grid, Point }
import ./legs { Leg }
import ./reach { is_in_reach }
import ./search
import ./steps { Grade, is_walkable }
import ./stops { Places, Stop }
import ./terrain { Terrain }

pub type Obstacle = on_cliff | under_water | no_start | too_steep(needs: Grade) | cut_off
pub data Miss { key stop: Stop, obstacle: Obstacle }
pub data Outing { legs: List<Leg>, misses: List<Miss> }

pub spec fn is_sound(terrain: Terrain, grade: Grade, places: Places, leg: Leg) -> Bool {
  leg.trail.first() == places.at(leg.from)
    and leg.trail.last() == places.at(leg.to)
    and is_walkable(terrain, grade, leg.trail)
    and leg.is_measured()
}

// The first leg leaves the trailhead, and each of the others leaves from the end of the one before.
pub spec fn is_chain(legs: [Leg]) -> Bool {
  every i in 0..legs.size {
    legs[i].from == if i == 0 { Stop.trailhead } else { legs[i - 1].to }
  }
}

// How many times a stop is walked to or listed as missed.
spec fn Outing.mentions(self, stop: Stop) -> Int {
  @legs.count(leg => leg.to == stop) + @misses.count(miss => miss.stop == stop)
}

// Each stop after the trailhead is either walked to or missed, just once, and is missed just if
// it's out of reach. The reason that's given is true.
pub spec fn is_honest(terrain: Terrain, grade: Grade, places: Places, outing: Outing) -> Bool {
  is_chain(outing.legs)
    and (every leg in outing.legs { is_sound(terrain, grade, places, leg) })
    and (every stop: Stop {
      outing.mentions(stop) == if stop is :trailhead { 0 } else { 1 }
    })
    and (every leg in outing.legs {
      is_in_reach(terrain, grade, places.trailhead, places.at(leg.to))
    })
    and (every miss in outing.misses {
      not is_in_reach(terrain, grade, places.trailhead, places.at(miss.stop))
        and is_the_reason(terrain, places.trailhead, places.at(miss.stop), miss.obstacle)
    })
}

pub fn Outing.new(terrain: Terrain, grade: Grade, dislike: Dislike, places: Places) -> Outing {
  claim is_honest(terrain, grade, places, result)

  area = reach.reachable(terrain, grade, places.trailhead)
  var outing = Outing { legs: [], misses: [] }
  var from = Stop.trailhead
  order = visiting_order(terrain, places)
  for done, to in order {
    invariant from == (outing.legs.last()?.to else Stop.trailhead)
    invariant every stop: Stop { outing.mentions(stop) == order[..done].count_of(stop) }

    if find_leg(terrain, grade, dislike, places, area, from, to) is some(leg) {
      outing.legs.push(leg)
      from = to
    } else {
      outing.misses.push(Miss {
        stop: to,
        obstacle: obstacle(terrain, grade, places.trailhead, places.at(to)),
      })
    }
  }

  outing
}

fn find_leg(
  terrain: Terrain,
  grade: Grade,
  dislike: Dislike,
  places: Places,
  area: Grid<Bool>,
  from: Stop,
  to: Stop,
) -> Leg? {
  proved require reach.is_all_in_reach(terrain, grade, places.trailhead, area)
  proved require from is :trailhead or area.at(places.at(from))
  claim (result is not none) == area.at(places.at(to))
  claim if result is some(leg) {
    leg.from == from and leg.to == to and is_sound(terrain, grade, places, leg)
  }

  (start, goal) = (places.at(from), places.at(to))
  if not area.at(goal) { return none }  // This spares a long search that's bound to fail.

  // The search can't fail now, since at worst she could go back by way of the trailhead.
  proof reach.places_in_reach_are_joined(terrain, grade, places.trailhead, start, goal)
  Leg(terrain, from, to, try search.find_trail(terrain, grade, dislike, start, goal))
}

// Taking the lower stop first saves climbing the same slope twice.
fn visiting_order(terrain: Terrain, places: Places) -> [Stop; 3] {
  claim every stop: Stop {
    result.count_of(stop) == if stop is :trailhead { 0 } else { 1 }
  }

  if terrain.rise(places.lake, places.hut) >= 0 {
    [:lake, :hut, :summit]
  } else {
    [:hut, :lake, :summit]
  }
}

// Why nobody can stand at a point, if that's so.
pub fn bad_footing(terrain: Terrain, point: Point) -> Obstacle? {
  match terrain.ground.at(point) {
    :cliff => :on_cliff
    :water => :under_water
    :firm | :scree => none
  }
}

spec fn is_the_reason(terrain: Terrain, start: Point, goal: Point, reason: Obstacle) -> Bool {
  match reason {
    :on_cliff => terrain.ground.at(goal) is :cliff
    :under_water => terrain.ground.at(goal) is :water
    :no_start => terrain.ground.at(start) is :cliff | :water
    :too_steep(needs) => every grade: Grade {
      is_in_reach(terrain, grade, start, goal) == (grade >= needs)
    }
    :cut_off => every grade: Grade { not is_in_reach(terrain, grade, start, goal) }
  }
}

fn obstacle(terrain: Terrain, grade: Grade, start: Point, goal: Point) -> Obstacle {
  proved require not is_in_reach(terrain, grade, start, goal)
  claim is_the_reason(terrain, start, goal, result)

  if bad_footing(terrain, goal) is some(footing) { return footing }
  if bad_footing(terrain, start) is not none { return :no_start }
  needs = reach.grade_needed(terrain, grade, start, goal) else return :cut_off
  :too_steep(needs)
}
