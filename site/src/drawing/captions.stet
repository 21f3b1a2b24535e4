// Puts each stop's name where it hides the least.
import ../rules/grid { Point }
import ../rules/legs { Leg }
import ../rules/route { Route }
import ../rules/stops { Places, Stop }
import ../rules/terrain { Terrain }

// Each side's offset is to the middle of the caption, in survey points, on a map of ordinary size.
// Its room is the offset to the caption's far end on the smallest phone.
pub table Side | dx: Int | dy: Int | room_x: Int | room_y: Int {
  right        | 11      | 0       | 52          | 0
  left         | -11     | 0       | -52         | 0
  above        | 0       | -7      | 0           | -25
  below        | 0       | 7       | 0           | 25
}

const half_width = 8
const half_height = 3

// The word "skipped" makes a caption this much taller, on the smallest phone.
const skipped_line = 7

pub fn arrange(terrain: Terrain, places: Places, route: Route, legs: [Leg]) -> Map<Stop, Side> {
  var taken = Set.of(legs.flat_map(leg => leg.trail))
  for stop in Stop.all { take_up(edit taken, patch(places.at(stop), 0, 0, 2, 2)) }

  var sides = Map<Stop, Side>()
  for stop in Stop.all {
    place = places.at(stop)
    extra = if route.skips(stop) { skipped_line } else { 0 }
    roomy = Side.all.filter(
      side => place.moved(side.room_x, side.room_y + side.dy.clamp(-1, 1) * extra) is not none
    )
    best = roomy.min_by(side => covered(place, side).sum(point => clutter(terrain, taken, point)))
      else panic("a place is near two edges at most")
    sides[stop] = best
    take_up(edit taken, covered(place, best))
  }

  sides
}

fn covered(place: Point, side: Side) -> List<Point?> {
  patch(place, side.dx, side.dy, half_width, half_height)
}

// The points of a rectangle near a place, with none for each that's off the map.
fn patch(place: Point, dx: Int, dy: Int, across: Int, down: Int) -> List<Point?> {
  var points = List<Point?>()
  for y in dy - down..=dy + down {
    for x in dx - across..=dx + across { points.push(place.moved(x, y)) }
  }

  points
}

fn take_up(edit taken: Set<Point>, points: [Point?]) {
  for point in points { taken.add(point else continue) }
}

fn clutter(terrain: Terrain, taken: Set<Point>, hidden: Point?) -> Int {
  point = hidden else return 100
  if taken.has(point) { 10 } else if terrain.ground.at(point) is :water { 1 } else { 0 }
}
