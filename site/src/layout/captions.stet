// Puts each stop's name where it hides the least. The survey ranks the sides of each marker by the
// trail that a caption would cover. The page, which knows the sizes, then chooses among them.
import ../rules/grid { Point }
import ../rules/legs { Leg }
import ../rules/route { Route }
import ../rules/stops { Places, Stop }
import ../rules/terrain { Terrain }
import ./caption_sizes { measured, rough_cover, rough_marker_cover, roughly_fits }
import ./markers { Marker, Screen, Side, peak_reach }
import ./patches { Extent, Patch, square }
import ./scaling { position_of }

// It's this much worse for a caption to meet a marker than another caption.
const marker_weight = 4.0

// Each stop's sides, best first. Those with room on any screen lead, so that a caption seldom moves
// as the map changes size.
pub fn rank(terrain: Terrain, places: Places, route: Route, legs: [Leg]) -> Map<Stop, List<Side>> {
  var taken = Set.of(legs.flat_map(leg => leg.trail))
  for stop in Stop.all { take_up(edit taken, rough_marker_cover(places.at(stop))) }

  var ranked = Map<Stop, List<Side>>()
  for stop in Stop.all {
    place = places.at(stop)
    sides = Side.all.sorted_by(
      side => (
        not roughly_fits(place, side, route.skips(stop)),
        rough_cover(place, side).sum(point => cost_of_hiding(terrain, taken, point)),
      )
    )
    take_up(edit taken, rough_cover(place, sides[0]))
    ranked[stop] = sides
  }

  ranked
}

fn take_up(edit taken: Set<Point>, points: [Point?]) {
  for point in points { taken.add(point else continue) }
}

fn cost_of_hiding(terrain: Terrain, taken: Set<Point>, covered: Point?) -> Int {
  point = covered else return 100
  if taken.has(point) { 10 } else if terrain.ground.at(point) is :water { 1 } else { 0 }
}

// Sides for some of the captions, and what's wrong with them.
type Draft {
  sides: Map<Stop, Side> = Map(),
  taken: List<Patch> = [],
  overhang: F64 = 0.0,
  overlap: F64 = 0.0,
  ranks: Int = 0,
}

// Tries every choice of sides, since one caption may have to give up its best to make room for
// another. Staying on the map comes first, then overlapping nothing, and only then the ranking.
pub fn arrange(
  markers: [Marker],
  measures: Map<Stop, Extent>,
  screen: Screen,
  scale: F64,
) -> Map<Stop, Side> {
  symbols = markers.map(
    marker => square(
      position_of(marker.place, scale),
      if marker.stop is :summit { peak_reach } else { screen.marker_radius },
    )
  )
  var drafts: List<Draft> = [Draft {}]
  for marker in markers {
    extent = measured(marker, measures)
    drafts = drafts.flat_map(
      draft => marker.sides.map(side => draft.adding(marker, side, extent, symbols, scale))
    )
  }

  drafts.min_by(draft => (draft.overhang, draft.overlap, draft.ranks))?.sides
    else panic("every caption has a side")
}

fn Draft.adding(
  self,
  marker: Marker,
  side: Side,
  extent: Extent,
  symbols: [Patch],
  scale: F64,
) -> Draft {
  box = marker.caption_patch(side, extent, scale)
  var draft = self
  draft.sides[marker.stop] = side
  draft.taken.push(box)
  draft.overhang += box.overhang(scale).round()  // One that has slid may be a hair over.
  draft.overlap += marker_weight * symbols.sum(symbol => box.shared_area(symbol))
    + @taken.sum(other => box.shared_area(other))
  draft.ranks += marker.sides.find(side) else panic("it's one of the marker's own")
  draft
}
