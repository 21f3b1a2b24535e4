// The proof that the search only gives up on a goal that's out of reach. None of this runs.
part of search

spec fn Search.has_reached(self, point: Point) -> Bool { @costs.by_point.at(point) < unreached }

spec fn Search.area(self, start: Point) -> Grid<Bool> {
  claim every point: Point { result.at(point) == (point == start or @has_reached(point)) }

  Grid(point => point == start or @has_reached(point))
}

// The cheapest visit to this point is still to be followed up.
spec fn Search.is_waiting(self, point: Point) -> Bool {
  any lead in @frontier.items() {
    lead.visit < @visits.size
      and @visits[lead.visit].point == point
      and @costs.is_cheapest(@visits[lead.visit])
  }
}

// Each point that's been reached is either waiting, or has had every step from it tried. So once
// none is waiting, they make an area with no exit, and the goal is outside it.
spec fn Search.has_overlooked_nothing(
  self,
  terrain: Terrain,
  grade: Grade,
  start: Point,
  goal: Point,
) -> Bool {
  every point: Point {
    if (point == start or @has_reached(point)) and not @is_waiting(point) {
      point != goal and @has_stepped_from(terrain, grade, point)
    }
  }
}

spec fn Search.has_stepped_from(self, terrain: Terrain, grade: Grade, from: Point) -> Bool {
  every to: Point {
    if can_step(terrain, grade, from, to) { @has_reached(to) }
  }
}

// Nothing has been lost since then, and each point that's new is waiting.
spec fn Search.extends(self, earlier: Search) -> Bool {
  every point: Point {
    (if earlier.has_reached(point) { @has_reached(point) })
      and (if earlier.is_waiting(point) { @is_waiting(point) })
      and (if @has_reached(point) { earlier.has_reached(point) or @is_waiting(point) })
  }
}

spec fn Costs.is_cheapest(self, visit: Visit) -> Bool {
  visit.heading is none or visit.cost <= @by_point.at(visit.point)
}

spec fn has_strides_before(strides: [(Int, Int)], column: Int, row: Int) -> Bool {
  every dy in -longest_stride..=longest_stride {
    every dx in -longest_stride..=longest_stride {
      if is_stride(dx, dy) and (dy < row or (dy == row and dx < column)) { strides.has((dx, dy)) }
    }
  }
}

spec fn heading_of(from: Point, to: Point) -> Int {
  headings.find((to.x - from.x, to.y - from.y)) else heading_count
}

proof fn every_step_has_a_heading(terrain: Terrain, grade: Grade, from: Point, to: Point) {
  require can_step(terrain, grade, from, to)

  about can_step(terrain, grade, from, to), heading_of(from, to)
  claim headings.get(heading_of(from, to)) == some((to.x - from.x, to.y - from.y))

  every_stride_is_a_heading(to.x - from.x, to.y - from.y)
}

proof fn every_stride_is_a_heading(dx: Int, dy: Int) {
  require is_stride(dx, dy)
  claim headings.has((dx, dy))

  prove every divisor in 2..=longest_stride { dx % divisor != 0 or dy % divisor != 0 }
}
