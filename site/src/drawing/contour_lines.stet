// The map's contour lines, and where their heights are written.
import ../rules/contours { Spot, interval_cm }
import ../rules/grid { Grid, Point }
import ../rules/terrain { Height }
import ./paths { map_height, map_width }

pub data Contour { key meters: Int, path: Text }
pub data Label { meters: Int, spot: Spot, degrees: F64 }
pub data Contours { lines: List<Contour>, labels: List<Label> }

// Labels keep this far from one another, and from the map's edge.
const label_gap = 4_200
const label_margin = 900

// An index contour is heavier than the others, and is labeled.
pub fn is_index(meters: Int) -> Bool { meters % 100 == 0 }

// Its path draws all the rings at its height, just as they were traced, and nothing else.
spec fn is_faithful(heights: Grid<Height>, line: Contour) -> Bool {
  level = Height.of(line.meters * 100) else return false
  line.meters % 20 == 0 and any rings: List<List<Spot>> {
    contours.are_all_rings(heights, level, rings) and line.path.bytes == paths.as_strokes(rings)
  }
}

spec fn passes_through(heights: Grid<Height>, meters: Int) -> Bool {
  (any point: Point { heights.at(point) < meters * 100 })
    and (any point: Point { heights.at(point) >= meters * 100 })
}

// There's one faithful line for each multiple of 20 m that the land passes through.
// `nesting.rings_never_meet` proves that such lines can't cross.
pub spec fn are_all_contours(heights: Grid<Height>, lines: [Contour]) -> Bool {
  (every line in lines { is_faithful(heights, line) })
    and (every i in 1..lines.size { lines[i - 1].meters < lines[i].meters })
    and every meters: Int {
      if meters % 20 == 0 and passes_through(heights, meters) {
        lines.any(line => line.meters == meters)
      }
    }
}

pub fn Contours.new(heights: Grid<Height>) -> Contours {
  claim are_all_contours(heights, result.lines)

  (lowest, highest) = (heights.values.min() else 0, heights.values.max() else 0)
  var drawn = Contours { lines: [], labels: [] }
  for tier in lowest / interval_cm + 1..highest / interval_cm + 1 {
    invariant every line in drawn.lines { is_faithful(heights, line) and line.meters < 20 * tier }
    invariant every below: Int {
      if below % 20 == 0 and lowest < below * 100 and below < 20 * tier {
        drawn.lines.any(line => line.meters == below)
      }
    }

    level = tier * interval_cm
    meters = level / 100
    rings = contours.rings(heights, level)
    drawn.lines.push(Contour { meters, path: paths.lines(rings) })
    if is_index(meters) {
      for ring in rings { add_labels(edit drawn.labels, meters, ring) }
    }
  }

  drawn
}

fn add_labels(edit labels: List<Label>, meters: Int, ring: [Spot]) {
  for i in 4..ring.size - 4 {
    (before, spot, after) = (ring[i - 4], ring[i], ring[i + 4])
    is_straight = gap(before, after) > 0.99 * (gap(before, spot) + gap(spot, after))
    if is_straight
        and is_well_inside(spot)
        and labels.all(other => gap(other.spot, spot) > F64(label_gap)) {
      labels.push(Label { meters, spot, degrees: upright_angle(before, after) })
    }
  }
}

fn gap(a: Spot, b: Spot) -> F64 { F64(b.x - a.x).hypot(F64(b.y - a.y)) }

fn is_well_inside(spot: Spot) -> Bool {
  label_margin < spot.x < map_width - label_margin
    and label_margin < spot.y < map_height - label_margin
}

// A line's angle, turned if need be so that text along it isn't upside down.
fn upright_angle(from: Spot, to: Spot) -> F64 {
  degrees = F64(to.y - from.y).atan2(F64(to.x - from.x)).to_degrees()
  ((degrees + 90.0).floor_mod(180.0) - 90.0).round()
}
