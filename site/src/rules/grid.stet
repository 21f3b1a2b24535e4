// The mountain is surveyed at points on a square grid. X runs east, and y runs south.

pub const columns = 151
pub const rows = 111
pub const point_count = columns * rows
pub const spacing_m = 20
pub const spacing_cm = spacing_m * 100

pub type Column = Int where 0 <= it < columns
pub type Row = Int where 0 <= it < rows
pub type Index = Int where 0 <= it < point_count
pub data Point { x: Column, y: Row }

pub fn Point.index(self) -> Index { @y * columns + @x }

pub fn Point.at_index(index: Index) -> Point { Point { x: index % columns, y: index / columns } }

// Returns none if that would leave the map.
pub fn Point.moved(self, dx: Int, dy: Int) -> Point? {
  Point { x: try Column.of(@x + dx), y: try Row.of(@y + dy) }
}

// The point nearest to a position, which may be off the map.
pub fn Point.nearest(x: F64, y: F64) -> Point {
  Point { x: x.round().to_int_clamped(0, columns - 1), y: y.round().to_int_clamped(0, rows - 1) }
}

// The distance on the map, to the nearest centimeter.
pub fn distance_cm(from: Point, to: Point) -> Int {
  spec east = (to.x - from.x) * spacing_cm
  spec south = (to.y - from.y) * spacing_cm
  claim is_nearest_root(result, east * east + south * south)

  (dx, dy) = (to.x - from.x, to.y - from.y)
  half_cm = (4 * spacing_cm * spacing_cm * (dx * dx + dy * dy)).isqrt()
  (half_cm + 1) / 2
}

// The square is between those of root - ½ and root + ½.
spec fn is_nearest_root(root: Int, square: Int) -> Bool {
  if square == 0 {
    root == 0
  } else {
    root > 0 and root * root - root < square <= root * root + root
  }
}

// A value for every point.
pub data Grid<T> { values: List<T> } where values.size == point_count

pub fn Grid.new<T>(value_at: fn(Point) -> T) -> Grid<T> {
  Grid { values: List.filled_by(point_count, index => value_at(Point.at_index(index))) }
}

pub fn Grid.at(self, point: Point) -> read T { @values[point.index()] }

pub fn Grid.set(edit self, point: Point, take value: T) {
  claim every other: Point {
    if other == point {
      identical(@at(other), value)
    } else {
      identical(@at(other), (old self).at(other))
    }
  }

  @values[point.index()] = value
}

pub fn all_points() -> List<Point> {
  claim every point: Point { result.get(point.index()) == point }

  List.filled_by(point_count, index => Point.at_index(index))
}
