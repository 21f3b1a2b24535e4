// What the search weighs. Every cost is in centimeters of walking on firm ground.
import ./grid { Point, distance_cm }
import ./terrain { Terrain }

// How much the hiker dislikes sharp turns.
pub type Dislike = Int where 0 <= it <= 10

const scree_surcharge_percent = 60

// At a fixed grade, every way up is about as long as any other. A surcharge for straying from the
// straight line breaks that tie, so that a trail zigzags up one face and doesn't roam the map.
const straying_cm_per_percent = 900

// How much further she would walk to be spared one complete about-turn.
pub fn hairpin_cost(dislike: Dislike) -> Int { 1_000 + dislike * dislike * 600 }

// This grows faster than the angle at first, so a gradual bend costs less than a corner.
pub fn turn_cost(dislike: Dislike, before: (Int, Int), after: (Int, Int)) -> Int {
  sharpness = (1.0 - cosine(before, after)) / 2.0
  (sharpness * F64(hairpin_cost(dislike))).round().to_int_clamped()
}

fn cosine(a: (Int, Int), b: (Int, Int)) -> F64 {
  F64(a.0 * b.0 + a.1 * b.1) / F64((a.0 * a.0 + a.1 * a.1) * (b.0 * b.0 + b.1 * b.1)).sqrt()
}

// What a step onto a point costs, in percent of its length. It's never less than 100.
pub fn toll_percent(terrain: Terrain, start: Point, goal: Point, point: Point) -> Int {
  detour = distance_cm(start, point) + distance_cm(point, goal) - distance_cm(start, goal)
  footing = if terrain.ground.at(point) is :scree { scree_surcharge_percent } else { 0 }
  100 + footing + detour / straying_cm_per_percent
}

expect turn_cost(5, (1, 0), (1, 0)) == 0
expect turn_cost(5, (1, 0), (0, 1)) == 8_000
expect turn_cost(5, (2, 1), (-2, -1)) == 16_000
