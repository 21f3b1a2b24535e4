// Where a hiker can get to at all, however long the way.
import ./grid { Grid, Point, columns, rows }
import ./steps { Grade, can_step, is_walkable, longest_stride, steepest_grade }
import ./terrain { Terrain }

// No allowed step leads out of the area from this point.
spec fn has_no_exit(terrain: Terrain, grade: Grade, area: Grid<Bool>, from: Point) -> Bool {
  every to: Point {
    if can_step(terrain, grade, from, to) { area.at(to) }
  }
}

pub spec fn is_closed(terrain: Terrain, grade: Grade, area: Grid<Bool>) -> Bool {
  every from: Point {
    if area.at(from) { has_no_exit(terrain, grade, area, from) }
  }
}

// Nothing fences these points off from each other: an area with no exit has both or neither.
spec fn are_joined(terrain: Terrain, grade: Grade, one: Point, other: Point) -> Bool {
  opaque
  every area: Grid<Bool> {
    if is_closed(terrain, grade, area) { area.at(one) == area.at(other) }
  }
}

proof fn a_step_joins(terrain: Terrain, grade: Grade, start: Point, from: Point, to: Point) {
  require are_joined(terrain, grade, start, from) and can_step(terrain, grade, from, to)

  about are_joined(terrain, grade, start, from), can_step(terrain, grade, from, to)
  claim are_joined(terrain, grade, start, to)

  steps.steps_can_be_retraced(terrain, grade, from, to)
}

// This holds just if there's a trail: see `every_trail_ends_in_reach` and `search.find_trail`.
pub spec fn is_in_reach(terrain: Terrain, grade: Grade, start: Point, goal: Point) -> Bool {
  terrain.can_stand_at(start)
    and terrain.can_stand_at(goal)
    and are_joined(terrain, grade, start, goal)
}

pub spec fn is_all_in_reach(
  terrain: Terrain,
  grade: Grade,
  start: Point,
  area: Grid<Bool>,
) -> Bool {
  every point: Point { area.at(point) == is_in_reach(terrain, grade, start, point) }
}

pub fn reachable(terrain: Terrain, grade: Grade, start: Point) -> Grid<Bool> {
  claim result.at(start) == terrain.can_stand_at(start) and is_closed(terrain, grade, result)
  claim is_all_in_reach(terrain, grade, start, result)

  var area = Grid(_ => false)
  if not terrain.can_stand_at(start) { return area }

  var waiting: List<Point> = [start]
  area.set(start, true)
  while waiting.pop() is some(from) {
    // The area holds the start and only what's in reach, and any exit is from a waiting point.
    invariant area.at(start)
    invariant every point: Point {
      if area.at(point) {
        waiting.has(point) or has_no_exit(terrain, grade, area, point)
      }
    }

    invariant every point in waiting { area.at(point) }
    invariant every point: Point {
      if area.at(point) { is_in_reach(terrain, grade, start, point) }
    }

    spec before = area
    spread(terrain, grade, from, edit area, edit waiting)
    proof spreading_stays_in_reach(terrain, grade, start, from, before, area)
  }

  area
}

proof fn spreading_stays_in_reach(
  terrain: Terrain,
  grade: Grade,
  start: Point,
  from: Point,
  before: Grid<Bool>,
  after: Grid<Bool>,
) {
  require before.at(from) and every point: Point {
    if before.at(point) { is_in_reach(terrain, grade, start, point) }
  }

  require every point: Point {
    if after.at(point) and not before.at(point) { can_step(terrain, grade, from, point) }
  }

  claim every point: Point {
    if after.at(point) { is_in_reach(terrain, grade, start, point) }
  } by {
    if not before.at(point) { a_step_joins(terrain, grade, start, from, point) }
  }
}

// Adds each point that's one step away, and puts the new ones on the waiting list.
fn spread(
  terrain: Terrain,
  grade: Grade,
  from: Point,
  edit area: Grid<Bool>,
  edit waiting: List<Point>,
) {
  claim has_no_exit(terrain, grade, area, from)
  claim every point: Point {
    if (old area).at(point) { area.at(point) }
  }

  claim every point: Point {
    if (old waiting).has(point) { waiting.has(point) }
  }

  claim every point: Point {
    if area.at(point) and not (old area).at(point) {
      waiting.has(point) and can_step(terrain, grade, from, point)
    }
  }

  claim every point in waiting { (old waiting).has(point) or area.at(point) }

  for y in max(from.y - longest_stride, 0)..min(from.y + longest_stride + 1, rows) {
    for x in max(from.x - longest_stride, 0)..min(from.x + longest_stride + 1, columns) {
      to = Point { x, y }
      if not area.at(to) and can_step(terrain, grade, from, to) {
        area.set(to, true)
        waiting.push(to)
      }
    }
  }
}

// A place is never called out of reach if there's a trail to it.
pub proof fn every_trail_ends_in_reach(terrain: Terrain, grade: Grade, trail: [Point]) {
  require trail.size > 0 and is_walkable(terrain, grade, trail)
  claim is_in_reach(terrain, grade, trail[0], trail[trail.size - 1])

  if trail.size > 1 {
    every_trail_ends_in_reach(terrain, grade, trail[..trail.size - 1])
  }
}

pub proof fn closed_areas_hold_all_in_reach(
  terrain: Terrain,
  grade: Grade,
  area: Grid<Bool>,
  start: Point,
  goal: Point,
) {
  require is_closed(terrain, grade, area) and area.at(start)
  claim if is_in_reach(terrain, grade, start, goal) { area.at(goal) }
}

// So a walk can go on from wherever it has got to.
pub proof fn places_in_reach_are_joined(
  terrain: Terrain,
  grade: Grade,
  start: Point,
  one: Point,
  other: Point,
) {
  require is_in_reach(terrain, grade, start, one) and is_in_reach(terrain, grade, start, other)
  claim is_in_reach(terrain, grade, one, other)
}

proof fn steeper_grades_reach_as_far(
  terrain: Terrain,
  gentle: Grade,
  steep: Grade,
  start: Point,
  goal: Point,
) {
  about is_in_reach(terrain, gentle, start, goal), is_in_reach(terrain, steep, start, goal)

  require gentle < steep and is_in_reach(terrain, gentle, start, goal)

  claim is_in_reach(terrain, steep, start, goal)

  prove every from: Point {
    every to: Point {
      if can_step(terrain, gentle, from, to) { can_step(terrain, steep, from, to) }
    }
  } by {
    steps.steeper_grades_allow_as_much(terrain, gentle, steep, from, to)
  }

  // So whatever fences her in at the steeper grade does at the gentler one too.
  prove every area: Grid<Bool> {
    if is_closed(terrain, steep, area) { is_closed(terrain, gentle, area) }
  }
}

// The gentlest grade above `too_gentle` at which the goal can be reached, if there's any.
pub fn grade_needed(terrain: Terrain, too_gentle: Grade, start: Point, goal: Point) -> Grade? {
  proved require not is_in_reach(terrain, too_gentle, start, goal)
  claim every grade: Grade {
    is_in_reach(terrain, grade, start, goal) == (result is some(needed) and grade >= needed)
  }

  first = too_gentle + 1
  failures = (steepest_grade - too_gentle).partition_point(
    extra => not reachable(terrain, first + extra, start).at(goal)
  )
  Grade.of(first + failures)
}
