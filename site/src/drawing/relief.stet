// Gives the map its depth. Tints and shadows are stacks of faint shapes, each inside the last.
import ../rules/contours
import ../rules/grid { Grid, Point }
import ../rules/mountain
import ../rules/terrain { Height }
import ./paths

// The land grows paler with each 60 m.
pub fn tints(heights: Grid<Height>) -> List<Text> { bands(heights, 172_000, 6_000, 14) }

pub fn shadows(heights: Grid<Height>) -> List<Text> {
  bands(Grid<Height>(point => darkness(heights, point)), 150, 65, 13)
}

fn bands(field: Grid<Height>, first: Int, step: Int, count: Size) -> List<Text> {
  List.filled_by(count, i => paths.lines(contours.rings(field, first + i * step)))
}

// This is 0 on a slope that faces the sun, and 1,000 on one that its light only grazes. By the
// mapmakers' custom, the sun stands halfway up the northwest sky.
fn darkness(heights: Grid<Height>, point: Point) -> Height {
  (east, south) = mountain.gradient(heights, point)
  light = (0.5 * east + 0.5 * south + 0.707) / east.hypot(south).hypot(1.0)
  (1_000.0 * (1.0 - light)).to_int_clamped(0, 1_000)
}
