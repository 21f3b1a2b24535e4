// A trail is a chain of short, straight steps between survey points. This says which are allowed.
import ./grid { Point, spacing_cm }
import ./terrain { Terrain }

pub const gentlest_grade = 6
pub const steepest_grade = 40

// Rise over run, in percent.
pub type Grade = Int where gentlest_grade <= it <= steepest_grade

// How many points away a step may land. Long steps give a trail many headings to choose from, and
// it needs those to cross a steep slope at a gentle grade.
pub const longest_stride = 4

// How far the ground under a step may be above or below its even tread.
const deepest_cut_cm = 200

pub fn can_step(terrain: Terrain, grade: Grade, from: Point, to: Point) -> Bool {
  claim if result { terrain.can_stand_at(from) and terrain.can_stand_at(to) }

  is_within_grade(terrain, grade, from, to)
    and is_stride(to.x - from.x, to.y - from.y)
    and is_clear(terrain, from, to)
    and follows_ground(terrain, from, to)
}

// A trail of one point has no steps, and still needs somewhere to stand.
pub spec fn is_walkable(terrain: Terrain, grade: Grade, trail: [Point]) -> Bool {
  (every point in trail { terrain.can_stand_at(point) })
    and every i in 1..trail.size { can_step(terrain, grade, trail[i - 1], trail[i]) }
}

// A step ends at the first survey point that it meets.
pub fn is_stride(dx: Int, dy: Int) -> Bool {
  dx.abs() <= longest_stride and dy.abs() <= longest_stride and dx.gcd(dy) == 1
}

// Both sides are squared, so no square root is rounded.
fn is_within_grade(terrain: Terrain, grade: Grade, from: Point, to: Point) -> Bool {
  (dx, dy) = (to.x - from.x, to.y - from.y)
  rise = terrain.rise(from, to)
  rise_per_spacing = grade * (spacing_cm / 100)
  rise * rise <= rise_per_spacing * rise_per_spacing * (dx * dx + dy * dy)
}

// A step may not touch a square of cliff or water, even at a corner.
fn is_clear(terrain: Terrain, from: Point, to: Point) -> Bool {
  claim result == every square: Point {
    if touches(from, to, square) { terrain.can_stand_at(square) }
  }

  for y in min(from.y, to.y)..=max(from.y, to.y) {
    for x in min(from.x, to.x)..=max(from.x, to.x) {
      square = Point { x, y }
      if not terrain.can_stand_at(square) and touches(from, to, square) { return false }
    }
  }

  true
}

// A step touches a square that's between its ends, and close enough to its line.
fn touches(from: Point, to: Point, square: Point) -> Bool {
  (dx, dy) = (to.x - from.x, to.y - from.y)
  offset = dx * (square.y - from.y) - dy * (square.x - from.x)
  min(from.x, to.x) <= square.x <= max(from.x, to.x)
    and min(from.y, to.y) <= square.y <= max(from.y, to.y)
    and 2 * offset.abs() <= dx.abs() + dy.abs()
}

// Without this, a step whose ends are level could leap a gully or tunnel through a ridge.
fn follows_ground(terrain: Terrain, from: Point, to: Point) -> Bool {
  follows_ground_at_lines(terrain, from, to, (to.x - from.x).abs())
    and follows_ground_at_lines(terrain, from, to, (to.y - from.y).abs())
}

// The grid's columns, or else its rows, cut a step into this many equal parts.
type Parts = Int where 0 <= it < max(grid.columns, grid.rows)

fn follows_ground_at_lines(terrain: Terrain, from: Point, to: Point, parts: Parts) -> Bool {
  claim result == every part in 1..parts { is_near_ground(terrain, from, to, part, parts) }
  claim never panics

  for part in 1..parts {
    if not is_near_ground(terrain, from, to, part, parts) { return false }
  }

  true
}

fn is_near_ground(terrain: Terrain, from: Point, to: Point, part: Int, parts: Parts) -> Bool {
  require 0 < part < parts

  // This spot is on a grid line, between two points. Everything is multiplied by `parts`.
  (x, y) = (from.x * (parts - part) + to.x * part, from.y * (parts - part) + to.y * part)
  tread = terrain.heights.at(from) * (parts - part) + terrain.heights.at(to) * part
  (ground_height(terrain, x, y, parts) - tread).abs() <= deepest_cut_cm * parts
}

fn ground_height(terrain: Terrain, x: Int, y: Int, parts: Int) -> Int {
  before = Point { x: x / parts, y: y / parts }
  after = Point { x: x.ceil_div(parts), y: y.ceil_div(parts) }
  terrain.heights.at(before) * parts + terrain.rise(before, after) * (x % parts + y % parts)
}

pub proof fn steeper_grades_allow_as_much(
  terrain: Terrain,
  gentle: Grade,
  steep: Grade,
  from: Point,
  to: Point,
) {
  require gentle <= steep and can_step(terrain, gentle, from, to)
  claim can_step(terrain, steep, from, to)

  (dx, dy) = (to.x - from.x, to.y - from.y)
  squares_keep_their_order(
    gentle * (spacing_cm / 100),
    steep * (spacing_cm / 100),
    dx * dx + dy * dy,
  )
}

proof fn squares_keep_their_order(small: Int, large: Int, factor: Int) {
  require 0 <= small <= large and factor >= 0
  claim small * small * factor <= large * large * factor
}

pub proof fn steps_can_be_retraced(terrain: Terrain, grade: Grade, from: Point, to: Point) {
  require can_step(terrain, grade, from, to)
  claim can_step(terrain, grade, to, from)

  strides_can_be_retraced(to.x - from.x, to.y - from.y)
  ground_is_as_near_backward(terrain, from, to, (to.x - from.x).abs())
  ground_is_as_near_backward(terrain, from, to, (to.y - from.y).abs())
}

proof fn ground_is_as_near_backward(terrain: Terrain, from: Point, to: Point, parts: Parts) {
  require follows_ground_at_lines(terrain, from, to, parts)
  claim follows_ground_at_lines(terrain, to, from, parts)

  prove every part in 1..parts { is_near_ground(terrain, to, from, part, parts) } by {
    prove is_near_ground(terrain, from, to, parts - part, parts)
  }
}

proof fn strides_can_be_retraced(dx: Int, dy: Int) {
  require is_stride(dx, dy)
  claim is_stride(-dx, -dy)

  spec divisor = (-dx).gcd(-dy)
  prove dx % divisor == 0 and dy % divisor == 0
}

pub proof fn trails_can_be_retraced(terrain: Terrain, grade: Grade, trail: [Point]) {
  require is_walkable(terrain, grade, trail)
  claim is_walkable(terrain, grade, trail.reversed())

  prove every i in 1..trail.size { can_step(terrain, grade, trail[i], trail[i - 1]) } by {
    steps_can_be_retraced(terrain, grade, trail[i - 1], trail[i])
  }
}

// The rest of this file says what a hiker fears, in other terms than the code above uses.

// Whether 100 × rise / run is more than the grade, uphill or down.
pub spec fn is_too_steep(terrain: Terrain, grade: Grade, from: Point, to: Point) -> Bool {
  (east, south) = ((to.x - from.x) * spacing_cm, (to.y - from.y) * spacing_cm)
  rise = terrain.heights.at(to) - terrain.heights.at(from)
  (100 * rise) * (100 * rise) > grade * grade * (east * east + south * south)
}

// Whether someone who has gone `part / whole` of the way is in a square, or on its edge.
pub spec fn is_standing_in(square: Point, from: Point, to: Point, part: Int, whole: Int) -> Bool {
  east = (from.x - square.x) * whole + (to.x - from.x) * part
  south = (from.y - square.y) * whole + (to.y - from.y) * part
  0 <= part <= whole and whole > 0 and 2 * east.abs() <= whole and 2 * south.abs() <= whole
}

spec fn is_safe_step(terrain: Terrain, grade: Grade, from: Point, to: Point) -> Bool {
  not is_too_steep(terrain, grade, from, to) and every square: Point {
    every part: Int {
      every whole: Int {
        if is_standing_in(square, from, to, part, whole) {
          terrain.ground.at(square) is not :cliff | :water
        }
      }
    }
  }
}

pub spec fn is_safe(terrain: Terrain, grade: Grade, trail: [Point]) -> Bool {
  (every point in trail { terrain.ground.at(point) is not :cliff | :water })
    and every i in 1..trail.size { is_safe_step(terrain, grade, trail[i - 1], trail[i]) }
}

pub proof fn walkable_trails_are_safe(terrain: Terrain, grade: Grade, trail: [Point]) {
  require is_walkable(terrain, grade, trail)
  claim is_safe(terrain, grade, trail)
}

// A rule that refused every step would be safe too, and would put every stop out of reach.
pub proof fn safe_steps_are_allowed(terrain: Terrain, grade: Grade, from: Point, to: Point) {
  spec is_to_neighbor = max((to.x - from.x).abs(), (to.y - from.y).abs()) == 1

  require is_safe_step(terrain, grade, from, to)
  require is_to_neighbor
    or (is_stride(to.x - from.x, to.y - from.y) and follows_ground(terrain, from, to))

  claim can_step(terrain, grade, from, to)

  prove every square: Point {
    if touches(from, to, square) { terrain.can_stand_at(square) }
  } by {
    touching_is_standing_in(from, to, square)
  }
}

// In 24ths of a step that goes so many columns, when it enters the column that's so many along.
spec fn entry(length: Int, along: Int) -> Int {
  if along == 0 or length == 0 { 0 } else { (24 * along.abs() - 12) / length.abs() }
}

proof fn touching_is_standing_in(from: Point, to: Point, square: Point) {
  spec dx = to.x - from.x
  spec dy = to.y - from.y
  spec part = max(entry(dx, square.x - from.x), entry(dy, square.y - from.y))

  require dx.abs() <= longest_stride and dy.abs() <= longest_stride and touches(from, to, square)

  claim is_standing_in(square, from, to, part, 24) by { cases dx, dy }
}

proof fn allowed_steps_are_safe(
  terrain: Terrain,
  grade: Grade,
  from: Point,
  to: Point,
  square: Point,
  part: Int,
  whole: Int,
) {
  require can_step(terrain, grade, from, to)

  about can_step(terrain, grade, from, to), is_standing_in(square, from, to, part, whole)
  claim not is_too_steep(terrain, grade, from, to)
  claim if is_standing_in(square, from, to, part, whole) {
    terrain.ground.at(square) is not :cliff | :water
  }

  if is_standing_in(square, from, to, part, whole) {
    (dx, dy) = (to.x - from.x, to.y - from.y)
    stays_near_line(dx, dy, square.x - from.x, square.y - from.y, part, whole)
    prove touches(from, to, square)
  }
}

proof fn stays_near_line(dx: Int, dy: Int, x: Int, y: Int, part: Int, whole: Int) {
  require whole > 0 and dx.abs() <= longest_stride and dy.abs() <= longest_stride
  require 2 * (dx * part - x * whole).abs() <= whole and 2 * (dy * part - y * whole).abs() <= whole
  claim 2 * (dx * y - dy * x).abs() <= dx.abs() + dy.abs()

  (east, south) = (dx * part - x * whole, dy * part - y * whole)
  prove 2 * (dy * east).abs() <= dy.abs() * whole
  prove 2 * (dx * south).abs() <= dx.abs() * whole
}
