// The map's contour lines, which are proved to be just those that the land has.
import ../rules/contours { Spot }
import ../rules/grid { Grid, Point }
import ../rules/terrain { Height }
import ../rules/units { Units }
import ./paths

// Its height is in meters or feet.
pub data Contour { key height: Int, path: Text }

// `rings` has the spots that each line passes through, by its height, for finding its labels.
pub data Contours { lines: List<Contour>, rings: Map<Int, List<List<Spot>>> }

// How far one contour is above the last, in meters or feet.
pub table interval(units: Units) -> Int {
  :kilometers => 20
  :miles      => 100
}

// An index contour is heavier than the others, and is labeled.
pub fn is_index(units: Units, height: Int) -> Bool { height % (5 * interval(units)) == 0 }

// The level in centimeters of a multiple of 20 m, or of 100 ft. No other height has a contour.
spec fn level_of(units: Units, height: Int) -> Height? {
  match units {
    :kilometers if height % 20 == 0 => Height.of(height * 100)
    :miles if height % 100 == 0 => Height.of(height / 100 * 3_048)
    else => none
  }
}

// Its path draws all the rings at its height, just as they were traced, and nothing else.
spec fn is_faithful(heights: Grid<Height>, units: Units, line: Contour) -> Bool {
  level = level_of(units, line.height) else return false
  any rings: List<List<Spot>> {
    contours.are_all_rings(heights, level, rings) and line.path.bytes == paths.as_strokes(rings)
  }
}

spec fn passes_through(heights: Grid<Height>, level: Height) -> Bool {
  (any point: Point { heights.at(point) < level })
    and (any point: Point { heights.at(point) >= level })
}

// There's one faithful line for each multiple of 20 m, or of 100 ft, that the land passes through.
// `nesting.rings_never_meet` proves that such lines can't cross.
pub spec fn are_all_contours(heights: Grid<Height>, units: Units, lines: [Contour]) -> Bool {
  (every line in lines { is_faithful(heights, units, line) })
    and (every i in 1..lines.size { lines[i - 1].height < lines[i].height })
    and every height: Int {
      if level_of(units, height) is some(level) and passes_through(heights, level) {
        lines.any(line => line.height == height)
      }
    }
}

pub fn Contours.new(heights: Grid<Height>, units: Units) -> Contours {
  claim are_all_contours(heights, units, result.lines)

  (lowest, highest) = (heights.values.min() else 0, heights.values.max() else 0)
  interval_cm = interval(units) * units.height_microns / 10_000
  var drawn = Contours { lines: [], rings: Map() }
  for tier in lowest / interval_cm + 1..highest / interval_cm + 1 {
    invariant every line in drawn.lines {
      is_faithful(heights, units, line) and line.height < interval(units) * tier
    }

    invariant every below: Int {
      if level_of(units, below) is some(level) and lowest < level < tier * interval_cm {
        drawn.lines.any(line => line.height == below)
      }
    }

    height = tier * interval(units)
    rings = contours.rings(heights, tier * interval_cm)
    drawn.lines.push(Contour { height, path: paths.lines(rings) })
    drawn.rings[height] = rings
  }

  drawn
}
