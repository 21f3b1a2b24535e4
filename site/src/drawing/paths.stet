// Writes the `d` of SVG paths. The map's unit is the decimeter.
import ../rules/contours { Spot, cell_size }
import ../rules/grid { Grid, Point }
import ../rules/terrain { Height }

pub const map_width = (grid.columns - 1) * cell_size
pub const map_height = (grid.rows - 1) * cell_size

pub fn spot_of(point: Point) -> Spot { Spot { x: point.x * cell_size, y: point.y * cell_size } }

// In SVG, this moves to the first spot, and then draws straight to each of the others.
spec fn as_stroke(spots: [Spot]) -> [u8] {
  last = spots.last() else return "M".bytes
  as_stroke(spots[..spots.size - 1])
    + (if spots.size > 1 { " ".bytes } else { [] })
    + "{last.x},{last.y}".bytes
}

pub spec fn as_strokes(rings: [List<Spot>]) -> [u8] { rings.flat_map(ring => as_stroke(ring)) }

pub fn line(spots: [Spot]) -> Text {
  claim result.bytes == as_stroke(spots)

  var path = "M"
  for i, spot in spots {
    if i > 0 { path.add(" ") }
    path.add("{spot.x},{spot.y}")
  }

  path
}

pub fn through(points: [Point]) -> Text { line(points.map(spot_of)) }

pub fn lines(rings: [List<Spot>]) -> Text {
  claim result.bytes == as_strokes(rings)

  var path = ""
  for ring in rings { path.add(line(ring)) }
  path
}

// An outline that runs about halfway between the points that are inside and those that aren't.
pub fn outline(is_inside: fn(Point) -> Bool) -> Text {
  rings = contours.rings(Grid<Height>(point => if is_inside(point) { 2 } else { 0 }), 1)
  lines(rings.map(ring => if ring.size > 12 { smoothed(ring) } else { ring }))
}

// Takes the grid's stair steps out of a line, and leaves its ends. Contours and trails are never
// smoothed, since the rules are proved for their exact positions.
pub fn smoothed(spots: [Spot]) -> List<Spot> { averaged(averaged(spots)) }

fn averaged(spots: [Spot]) -> List<Spot> {
  List.filled_by(spots.size, i => {
    if i == 0 or i == spots.size - 1 { return spots[i] }
    (before, spot, after) = (spots[i - 1], spots[i], spots[i + 1])
    Spot { x: (before.x + 2 * spot.x + after.x) / 4, y: (before.y + 2 * spot.y + after.y) / 4 }
  })
}
