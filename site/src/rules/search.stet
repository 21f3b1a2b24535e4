// Finds the cheapest trail by A*. A turn's cost depends on the heading that came before it, so the
// search visits each point once for each heading that it can be entered on.
import ./effort { Dislike }
import ./grid { Grid, Point, distance_cm, point_count }
import ./reach { is_in_reach }
import ./steps { Grade, can_step, is_stride, is_walkable, longest_stride }
import ./terrain { Terrain }

part searching

const headings = all_strides()
const heading_count = headings.size

type Heading = Int where 0 <= it < heading_count

fn all_strides() -> List<(Int, Int)> {
  claim has_strides_before(result, -longest_stride, longest_stride + 1)

  var strides = List<(Int, Int)>()
  for dy in -longest_stride..longest_stride + 1 {
    for dx in -longest_stride..longest_stride + 1 {
      invariant has_strides_before(strides, dx, dy)

      if is_stride(dx, dy) { strides.push((dx, dy)) }
    }
  }

  strides
}

// What a point costs until a trail to it has been found.
const unreached = Int.max_value()

type Cost = Int where it < unreached

// The end of a trail that's being tried. `previous` is the position of the visit before it.
type Visit { point: Point, heading: Heading?, previous: Size, cost: Cost }

// Each visit is one allowed step from an earlier one, so they all lead back to the start.
spec fn lead_back(terrain: Terrain, grade: Grade, start: Point, visits: [Visit]) -> Bool {
  visits.size > 0 and visits[0].point == start and every i in 1..visits.size {
    visits[i].previous < i
      and can_step(terrain, grade, visits[visits[i].previous].point, visits[i].point)
  }
}

pub fn find_trail(
  terrain: Terrain,
  grade: Grade,
  dislike: Dislike,
  start: Point,
  goal: Point,
) -> List<Point>? {
  claim if result is some(trail) {
    trail.first() == start and trail.last() == goal and is_walkable(terrain, grade, trail)
  }

  claim if result is none { not is_in_reach(terrain, grade, start, goal) }

  if not terrain.can_stand_at(start) { return none }

  var search = Search(Costs(terrain, dislike, start, goal), start)
  loop {
    invariant search.has_overlooked_nothing(terrain, grade, start, goal)

    next = search.take_next() else break
    if search.visits[next].point == goal {
      return trace_back(terrain, grade, start, search.visits, next)
    }

    search.try_every_step(terrain, grade, goal, next)
  }

  proof reach.closed_areas_hold_all_in_reach(terrain, grade, search.area(start), start, goal)
  none
}

type Search { costs: Costs, visits: List<Visit>, frontier: Heap<Lead> }

fn Search.new(take costs: Costs, start: Point) -> Search {
  claim identical(result.costs, costs) and result.is_waiting(start)
  claim result.visits.size == 1 and result.visits[0].point == start

  Search {
    costs,
    visits: [Visit { point: start, heading: none, previous: 0, cost: 0 }],
    frontier: Heap.of([Lead { visit: 0, estimate: 0 }], is_more_promising),
  }
}

// The position of the most promising visit that's still worth following up.
fn Search.take_next(edit self) -> Size? {
  claim identical(@costs, old @costs) and identical(@visits, old @visits)
  claim if result is some(next) { next < @visits.size } else { @frontier.size == 0 }
  claim every point: Point {
    if (old self).is_waiting(point) {
      @is_waiting(point) or (result is some(next) and @visits[next].point == point)
    }
  }

  while @frontier.pop(is_more_promising) is some(lead) {
    invariant every point: Point {
      if (old self).is_waiting(point) { @is_waiting(point) }
    }

    if not @costs.is_outdone(@visits[lead.visit]) { return lead.visit }
  }

  none
}

fn Search.try_every_step(edit self, terrain: Terrain, grade: Grade, goal: Point, previous: Size) {
  spec start = (old @visits)[0].point

  proved require previous < @visits.size and lead_back(terrain, grade, start, @visits)
  claim lead_back(terrain, grade, start, @visits) and @extends(old self)
  claim @has_stepped_from(terrain, grade, (old @visits)[previous].point)

  here = @visits[previous]
  for heading, (dx, dy) in headings {
    invariant every to: Point {
      if can_step(terrain, grade, here.point, to) and heading_of(here.point, to) < heading {
        @has_reached(to)
      }
    }

    point = here.point.moved(dx, dy) else continue
    cost = @costs.after_step(here, heading, point)
    if @costs.is_worth_trying(point, heading, cost)
        and can_step(terrain, grade, here.point, point) {
      @add(point, heading, previous, cost, cost + least_cost(terrain, grade, point, goal))
    }
  }
}

fn Search.add(
  edit self,
  point: Point,
  heading: Heading,
  previous: Size,
  cost: Cost,
  estimate: Int,
) {
  claim @visits == old @visits + [Visit { point, heading, previous, cost }]
  claim @has_reached(point) and @extends(old self)

  @costs.record(point, heading, cost)
  @frontier.push(Lead { visit: @visits.size, estimate }, is_more_promising)
  @visits.push(Visit { point, heading, previous, cost })
}

type Lead { visit: Size, estimate: Int }

fn is_more_promising(a: Lead, b: Lead) -> Bool { a.estimate < b.estimate }

// No trail is shorter than the straight line, or than the climb takes at the steepest grade.
fn least_cost(terrain: Terrain, grade: Grade, from: Point, goal: Point) -> Int {
  max(distance_cm(from, goal), terrain.rise(from, goal).abs() * 100 / grade)
}

fn trace_back(
  terrain: Terrain,
  grade: Grade,
  start: Point,
  visits: [Visit],
  last: Size,
) -> List<Point> {
  proved require lead_back(terrain, grade, start, visits) and last < visits.size
  proved require terrain.can_stand_at(start)
  claim result.first() == start and result.last() == visits[last].point
  claim is_walkable(terrain, grade, result)

  var at = last
  var trail: List<Point> = [visits[at].point]
  while at > 0 {
    invariant at < visits.size and trail.first() == visits[at].point

    at = visits[at].previous
    trail.insert(0, visits[at].point)
  }

  trail
}

// The price of each move, and the lowest costs that have been found so far.
type Costs {
  tolls: Grid<Int>,
  turns: List<List<Int>>,
  hairpin: Int,
  by_point: Grid<Int>,
  by_point_and_heading: List<Int>,
}
  claim @hairpin > 0 and @by_point_and_heading.size == point_count * heading_count
  claim every point: Point {
    every heading: Heading {
      @by_point.at(point) <= @by_point_and_heading[slot(point, heading)]
    }
  }

fn Costs.new(terrain: Terrain, dislike: Dislike, start: Point, goal: Point) -> Costs {
  claim every point: Point { result.by_point.at(point) == unreached }

  Costs {
    tolls: Grid(point => effort.toll_percent(terrain, start, goal, point)),
    turns: headings.map(before => headings.map(after => effort.turn_cost(dislike, before, after))),
    hairpin: effort.hairpin_cost(dislike),
    by_point: Grid(_ => unreached),
    by_point_and_heading: List.filled(point_count * heading_count, unreached),
  }
}

fn slot(point: Point, heading: Heading) -> Int { point.index() * heading_count + heading }

fn Costs.after_step(self, from: Visit, heading: Heading, to: Point) -> Cost {
  turn = if from.heading is some(before) { @turns[before][heading] } else { 0 }
  from.cost + turn + distance_cm(from.point, to) * @tolls.at(to) / 100
}

// No heading is worth more than a hairpin, since the cheapest arrival could turn to it for that.
fn Costs.is_worth_trying(self, point: Point, heading: Heading, cost: Cost) -> Bool {
  claim if cost < @by_point.at(point) { result }

  cost - @hairpin < @by_point.at(point) and cost < @by_point_and_heading[slot(point, heading)]
}

fn Costs.is_outdone(self, visit: Visit) -> Bool {
  claim if @is_cheapest(visit) { not result }

  heading = visit.heading else return false
  not @is_worth_trying(visit.point, heading, visit.cost - 1)
}

fn Costs.record(edit self, point: Point, heading: Heading, cost: Cost) {
  claim @by_point.at(point) == min(cost, (old @by_point).at(point))
  claim every other: Point {
    other == point or @by_point.at(other) == (old @by_point).at(other)
  }

  @by_point_and_heading[slot(point, heading)] = cost
  @by_point.set(point, min(cost, @by_point.at(point)))
}
