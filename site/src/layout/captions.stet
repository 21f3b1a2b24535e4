// Puts each stop's name where it hides the least. The survey ranks the sides of each marker by the
// trail that a caption would cover. The page, which knows the sizes, then chooses among them.
import ../rules/grid { Point }
import ../rules/legs { Leg }
import ../rules/route { Route }
import ../rules/stops { Places, Stop }
import ../rules/terrain { Terrain }
import ./markers { Marker, Screen }
import ./patches { Extent, Patch, map_size, position_of, square }

// Each side's offset is to the middle of the caption, in survey points, on a map of ordinary size.
// Its room is the offset to the caption's far end on the smallest phone.
pub table Side | dx: Int | dy: Int | room_x: Int | room_y: Int {
  right        | 11      | 0       | 52          | 0
  left         | -11     | 0       | -52         | 0
  above        | 0       | -7      | 0           | -25
  below        | 0       | 7       | 0           | 25
}

const half_width = 8
const half_height = 3

// The word "skipped" makes a caption this much taller, on the smallest phone.
const skipped_line = 7

// How far the summit's triangle reaches from its place.
const peak_reach = 9.0

// It's this much worse for a caption to meet a marker than another caption.
const marker_weight = 4.0

// Each stop's sides, best first. Those with room on any screen lead, so that a caption seldom moves
// as the map changes size.
pub fn rank(terrain: Terrain, places: Places, route: Route, legs: [Leg]) -> Map<Stop, List<Side>> {
  var taken = Set.of(legs.flat_map(leg => leg.trail))
  for stop in Stop.all { take_up(edit taken, patch(places.at(stop), 0, 0, 2, 2)) }

  var ranked = Map<Stop, List<Side>>()
  for stop in Stop.all {
    place = places.at(stop)
    extra = if route.skips(stop) { skipped_line } else { 0 }
    sides = Side.all.sorted_by(
      side => (
        place.moved(side.room_x, side.room_y + side.dy.clamp(-1, 1) * extra) is none,
        covered(place, side).sum(point => clutter(terrain, taken, point)),
      )
    )
    take_up(edit taken, covered(place, sides[0]))
    ranked[stop] = sides
  }

  ranked
}

// Sides for some of the captions, and what's wrong with them.
type Draft {
  sides: Map<Stop, Side> = Map(),
  taken: List<Patch> = [],
  overhang: F64 = 0.0,
  overlap: F64 = 0.0,
  ranks: Int = 0,
}

// Tries every choice of sides, since one caption may have to give up its best to make room for
// another. Staying on the map comes first, then overlapping nothing, and only then the ranking.
pub fn arrange(
  markers: [Marker],
  measures: Map<Stop, Extent>,
  screen: Screen,
  scale: F64,
) -> Map<Stop, Side> {
  symbols = markers.map(
    marker => square(
      position_of(marker.place, scale),
      if marker.stop is :summit { peak_reach } else { screen.handle },
    )
  )
  var drafts: List<Draft> = [Draft {}]
  for marker in markers {
    // A caption takes no room until it has been measured.
    extent = measures.get(marker.stop) else Extent { width: 0.0, height: 0.0 }
    drafts = drafts.flat_map(
      draft => marker.sides.map(side => draft.adding(marker, side, extent, symbols, scale))
    )
  }

  drafts.min_by(draft => (draft.overhang, draft.overlap, draft.ranks))?.sides
    else panic("every caption has a side")
}

fn Draft.adding(
  self,
  marker: Marker,
  side: Side,
  extent: Extent,
  symbols: [Patch],
  scale: F64,
) -> Draft {
  box = side.patch(marker.place, extent, scale)
  var draft = self
  draft.sides[marker.stop] = side
  draft.taken.push(box)
  draft.overhang += box.overhang(scale).round()  // One that has slid may be a hair over.
  draft.overlap += marker_weight * symbols.sum(symbol => box.shared_area(symbol))
    + @taken.sum(other => box.shared_area(other))
  draft.ranks += marker.sides.find(side) else panic("it's one of the marker's own")
  draft
}

// Where views/markers.css puts a caption, which slides along its side to stay on the map.
pub fn Side.patch(self, place: Point, extent: Extent, scale: F64) -> Patch {
  (x, y) = position_of(place, scale)
  (width, height) = (extent.width, extent.height)
  (map_width, map_height) = map_size(scale)
  centered_left = max(min(x - width / 2.0, map_width - width), 0.0)
  centered_top = max(min(y - height / 2.0, map_height - height), 0.0)
  (left, top) = match self {
    :right => (x + 17.0, centered_top)
    :left => (x - 17.0 - width, centered_top)
    :above => (centered_left, y - 16.0 - height)
    :below => (centered_left, y + 16.0)
  }

  Patch { left, top, width, height }
}

fn covered(place: Point, side: Side) -> List<Point?> {
  patch(place, side.dx, side.dy, half_width, half_height)
}

// The points of a rectangle near a place, with none for each that's off the map.
fn patch(place: Point, dx: Int, dy: Int, across: Int, down: Int) -> List<Point?> {
  var points = List<Point?>()
  for y in dy - down..=dy + down {
    for x in dx - across..=dx + across { points.push(place.moved(x, y)) }
  }

  points
}

fn take_up(edit taken: Set<Point>, points: [Point?]) {
  for point in points { taken.add(point else continue) }
}

fn clutter(terrain: Terrain, taken: Set<Point>, hidden: Point?) -> Int {
  point = hidden else return 100
  if taken.has(point) { 10 } else if terrain.ground.at(point) is :water { 1 } else { 0 }
}
