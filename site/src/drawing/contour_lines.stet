// The map's contour lines, and where their heights are written.
import ../rules/contours { Spot }
import ../rules/grid { Grid, Point }
import ../rules/terrain { Height }
import ../rules/units { Units }
import ./paths { map_height, map_width }

// These heights are in meters or feet.
pub data Contour { key height: Int, path: Text }
pub data Label { height: Int, spot: Spot, degrees: F64 }

// `choices` has every label that could be written, and `labels` has a few that are well spread out.
pub data Contours { lines: List<Contour>, choices: List<Label>, labels: List<Label> }

// Labels keep this far from one another, and from the map's edge.
const label_gap = 4_200
const label_margin = 900

// How far a label reaches from its middle, at any angle.
pub const label_reach = 550

// The far corner of the scale's plate, which views/legend.stet draws in the northwest.
const plate_corner = Spot { x: 8_000, y: 2_000 }

// How far one contour is above the last, in meters or feet.
pub table interval(units: Units) -> Int {
  :kilometers => 20
  :miles      => 100
}

// An index contour is heavier than the others, and is labeled.
pub fn is_index(units: Units, height: Int) -> Bool { height % (5 * interval(units)) == 0 }

// The level in centimeters of a multiple of 20 m, or of 100 ft. No other height has a contour.
spec fn level_of(units: Units, height: Int) -> Height? {
  match units {
    :kilometers if height % 20 == 0 => Height.of(height * 100)
    :miles if height % 100 == 0 => Height.of(height / 100 * 3_048)
    else => none
  }
}

// Its path draws all the rings at its height, just as they were traced, and nothing else.
spec fn is_faithful(heights: Grid<Height>, units: Units, line: Contour) -> Bool {
  level = level_of(units, line.height) else return false
  any rings: List<List<Spot>> {
    contours.are_all_rings(heights, level, rings) and line.path.bytes == paths.as_strokes(rings)
  }
}

spec fn passes_through(heights: Grid<Height>, level: Height) -> Bool {
  (any point: Point { heights.at(point) < level })
    and (any point: Point { heights.at(point) >= level })
}

// There's one faithful line for each multiple of 20 m, or of 100 ft, that the land passes through.
// `nesting.rings_never_meet` proves that such lines can't cross.
pub spec fn are_all_contours(heights: Grid<Height>, units: Units, lines: [Contour]) -> Bool {
  (every line in lines { is_faithful(heights, units, line) })
    and (every i in 1..lines.size { lines[i - 1].height < lines[i].height })
    and every height: Int {
      if level_of(units, height) is some(level) and passes_through(heights, level) {
        lines.any(line => line.height == height)
      }
    }
}

pub fn Contours.new(heights: Grid<Height>, units: Units) -> Contours {
  claim are_all_contours(heights, units, result.lines)

  (lowest, highest) = (heights.values.min() else 0, heights.values.max() else 0)
  interval_cm = interval(units) * units.height_microns / 10_000
  var drawn = Contours { lines: [], choices: [], labels: [] }
  for tier in lowest / interval_cm + 1..highest / interval_cm + 1 {
    invariant every line in drawn.lines {
      is_faithful(heights, units, line) and line.height < interval(units) * tier
    }

    invariant every below: Int {
      if level_of(units, below) is some(level) and lowest < level < tier * interval_cm {
        drawn.lines.any(line => line.height == below)
      }
    }

    height = tier * interval(units)
    rings = contours.rings(heights, tier * interval_cm)
    drawn.lines.push(Contour { height, path: paths.lines(rings) })
    if is_index(units, height) {
      for ring in rings { add_choices(edit drawn.choices, height, ring) }
    }
  }

  for choice in drawn.choices {
    if choice.is_apart(drawn.labels, label_gap) { drawn.labels.push(choice) }
  }

  drawn
}

// The labels that nothing hides. A height that has none gets one wherever there's room.
pub fn Contours.clear_labels(self, is_hidden: fn(Spot) -> Bool) -> List<Label> {
  var clear = @labels.filter(label => not (label.is_on_plate() or is_hidden(label.spot)))
  for choice in @choices {
    if clear.all(label => label.height != choice.height)
        and choice.is_apart(clear, 3 * label_reach)
        and not (choice.is_on_plate() or is_hidden(choice.spot)) {
      clear.push(choice)
    }
  }

  clear
}

fn Label.is_apart(self, others: [Label], distance: Int) -> Bool {
  others.all(other => gap(other.spot, @spot) > F64(distance))
}

fn Label.is_on_plate(self) -> Bool {
  @spot.x < plate_corner.x + label_reach and @spot.y < plate_corner.y + label_reach
}

fn add_choices(edit choices: List<Label>, height: Int, ring: [Spot]) {
  for i in 4..ring.size - 4 {
    (before, spot, after) = (ring[i - 4], ring[i], ring[i + 4])
    is_straight = gap(before, after) > 0.99 * (gap(before, spot) + gap(spot, after))
    if is_straight and is_well_inside(spot) {
      choices.push(Label { height, spot, degrees: upright_angle(before, after) })
    }
  }
}

fn gap(a: Spot, b: Spot) -> F64 { F64(b.x - a.x).hypot(F64(b.y - a.y)) }

fn is_well_inside(spot: Spot) -> Bool {
  label_margin < spot.x < map_width - label_margin
    and label_margin < spot.y < map_height - label_margin
}

// A line's angle, turned if need be so that text along it isn't upside down.
fn upright_angle(from: Spot, to: Spot) -> F64 {
  degrees = F64(to.y - from.y).atan2(F64(to.x - from.x)).to_degrees()
  ((degrees + 90.0).floor_mod(180.0) - 90.0).round()
}
