// The change between survey points and the map as it's shown, whether that's in shares of its width
// and height, or in pixels. A `scale` is the pixels between survey points.
import ../rules/grid { Point, columns, rows }

const points_across = F64(columns - 1)
const points_down = F64(rows - 1)

pub fn percent_across(x: F64) -> F64 { 100.0 * x / points_across }

pub fn percent_down(y: F64) -> F64 { 100.0 * y / points_down }

// How many survey points these shares of the map's width and height come to.
pub fn in_points(across: F64, down: F64) -> (F64, F64) {
  (across * points_across, down * points_down)
}

// The scale of a map that's so many pixels wide.
pub fn scale_of(width: F64) -> F64 { width / points_across }

pub fn map_size(scale: F64) -> (F64, F64) { (points_across * scale, points_down * scale) }

pub fn position_of(place: Point, scale: F64) -> (F64, F64) {
  (F64(place.x) * scale, F64(place.y) * scale)
}

expect (percent_across(30.0), percent_down(55.0)) == (20.0, 50.0)
expect in_points(0.2, 0.5) == (30.0, 55.0)
expect map_size(scale_of(300.0)) == (300.0, 220.0)
