// The map's contour lines, and where their heights are written.
import ../rules/contours { Spot, interval_cm }
import ../rules/grid { Grid }
import ../rules/terrain { Height }
import ./paths { map_height, map_width }

pub data Contour { key meters: Int, path: Text }
pub data Label { meters: Int, spot: Spot, degrees: F64 }
pub data Contours { lines: List<Contour>, labels: List<Label> }

// Labels keep this far from one another, and from the map's edge.
const label_gap = 4_200
const label_margin = 900

// An index contour is heavier than the others, and is labeled.
pub fn is_index(meters: Int) -> Bool { meters % 100 == 0 }

pub fn Contours.new(heights: Grid<Height>) -> Contours {
  all_heights = grid.all_points().map(point => heights.at(point))
  (lowest, highest) = (all_heights.min() else 0, all_heights.max() else 0)
  var drawn = Contours { lines: [], labels: [] }
  for level in (lowest + 1).round_up(interval_cm)..=highest by interval_cm {
    meters = level / 100
    rings = contours.rings(heights, level)
    drawn.lines.push(Contour { meters, path: paths.lines(rings) })
    if is_index(meters) {
      for ring in rings { add_labels(edit drawn.labels, meters, ring) }
    }
  }

  drawn
}

fn add_labels(edit labels: List<Label>, meters: Int, ring: [Spot]) {
  for i in 4..ring.size - 4 {
    (before, spot, after) = (ring[i - 4], ring[i], ring[i + 4])
    is_straight = gap(before, after) > 0.99 * (gap(before, spot) + gap(spot, after))
    if is_straight
        and is_well_inside(spot)
        and labels.all(other => gap(other.spot, spot) > F64(label_gap)) {
      labels.push(Label { meters, spot, degrees: upright_angle(before, after) })
    }
  }
}

fn gap(a: Spot, b: Spot) -> F64 { F64(b.x - a.x).hypot(F64(b.y - a.y)) }

fn is_well_inside(spot: Spot) -> Bool {
  label_margin < spot.x < map_width - label_margin
    and label_margin < spot.y < map_height - label_margin
}

// A line's angle, turned if need be so that text along it isn't upside down.
fn upright_angle(from: Spot, to: Spot) -> F64 {
  degrees = F64(to.y - from.y).atan2(F64(to.x - from.x)).to_degrees()
  ((degrees + 90.0).floor_mod(180.0) - 90.0).round()
}
