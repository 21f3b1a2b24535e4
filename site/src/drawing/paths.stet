// Writes the `d` of SVG paths. The map's unit is the decimeter.
import ../rules/contours { Spot, cell_size }
import ../rules/grid { Grid, Point }
import ../rules/terrain { Height }

pub const map_width = (grid.columns - 1) * cell_size
pub const map_height = (grid.rows - 1) * cell_size

pub fn spot_of(point: Point) -> Spot { Spot { x: point.x * cell_size, y: point.y * cell_size } }

pub fn line(spots: [Spot]) -> Text { "M" + spots.map(spot => "{spot.x},{spot.y}").join(" ") }

pub fn through(points: [Point]) -> Text { line(points.map(spot_of)) }

pub fn lines(rings: [List<Spot>]) -> Text { rings.map(ring => line(ring)).join("") }

// An outline that runs halfway between the points that are inside and those that aren't.
pub fn outline(is_inside: fn(Point) -> Bool) -> Text {
  lines(contours.rings(Grid<Height>(point => if is_inside(point) { 2 } else { 0 }), 1))
}
