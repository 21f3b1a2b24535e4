// Joins the stops into one walk, and accounts for any that it has to leave out.
import ./effort { Dislike }
import ./grid { Point }
import ./legs { Leg }
import ./reach
import ./search
import ./steps { Grade, is_walkable }
import ./stops { Places, Stop }
import ./terrain { Terrain }

pub type Obstacle = on_cliff | under_water | no_start | too_steep(needs: Grade) | cut_off
pub data Miss { key stop: Stop, obstacle: Obstacle }
pub data Outing { legs: List<Leg>, misses: List<Miss> }

pub spec fn is_sound(terrain: Terrain, grade: Grade, places: Places, leg: Leg) -> Bool {
  leg.trail.first() == places.at(leg.from)
    and leg.trail.last() == places.at(leg.to)
    and is_walkable(terrain, grade, leg.trail)
}

// The first leg leaves the trailhead, and each of the others leaves from the end of the one before.
pub spec fn is_chain(legs: [Leg]) -> Bool {
  every i in 0..legs.size {
    legs[i].from == if i == 0 { Stop.trailhead } else { legs[i - 1].to }
  }
}

spec fn Outing.arrives_at(self, stop: Stop) -> Bool { @legs.any(leg => leg.to == stop) }

spec fn Outing.has_missed(self, stop: Stop) -> Bool { @misses.any(miss => miss.stop == stop) }

// Each stop after the trailhead is either walked to or missed, and only missed if it's out of
// reach.
pub spec fn is_honest(terrain: Terrain, grade: Grade, places: Places, outing: Outing) -> Bool {
  in_reach = reach.reachable(terrain, grade, places.trailhead)
  is_chain(outing.legs)
    and (every leg in outing.legs { is_sound(terrain, grade, places, leg) })
    and (every stop: Stop {
      stop is :trailhead or outing.arrives_at(stop) != outing.has_missed(stop)
    })
    and (every miss in outing.misses { not in_reach.at(places.at(miss.stop)) })
}

pub fn Outing.new(terrain: Terrain, grade: Grade, dislike: Dislike, places: Places) -> Outing {
  claim is_honest(terrain, grade, places, result)

  area = reach.reachable(terrain, grade, places.trailhead)
  var outing = Outing { legs: [], misses: [] }
  var from = Stop.trailhead
  for to in visiting_order(terrain, places) {
    goal = places.at(to)
    if area.at(goal) {
      trail = search.find_trail(terrain, grade, dislike, places.at(from), goal)
        else panic("steps can be retraced, so two places within reach are joined")
      outing.legs.push(Leg(terrain, from, to, trail))
      from = to
    } else {
      outing.misses.push(Miss {
        stop: to,
        obstacle: obstacle(terrain, grade, places.trailhead, goal),
      })
    }
  }

  outing
}

// Taking the lower stop first saves climbing the same slope twice.
fn visiting_order(terrain: Terrain, places: Places) -> [Stop; 3] {
  if terrain.rise(places.lake, places.hut) >= 0 {
    [:lake, :hut, :summit]
  } else {
    [:hut, :lake, :summit]
  }
}

// Why nobody can stand at a point, if that's so.
pub fn bad_footing(terrain: Terrain, point: Point) -> Obstacle? {
  match terrain.ground.at(point) {
    :cliff => :on_cliff
    :water => :under_water
    :firm | :scree => none
  }
}

fn obstacle(terrain: Terrain, grade: Grade, start: Point, goal: Point) -> Obstacle {
  if bad_footing(terrain, goal) is some(footing) { return footing }
  if bad_footing(terrain, start) is not none { return :no_start }
  needs = reach.grade_needed(terrain, grade, start, goal) else return :cut_off
  :too_steep(needs)
}
