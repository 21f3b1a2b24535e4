// Finds the cheapest trail by A*. A turn's cost depends on the heading that came before it, so the
// search visits each point once for each heading that it can be entered on.
import ./effort { Dislike }
import ./grid { Grid, Point, distance_cm, point_count }
import ./steps { Grade, can_step, is_stride, is_walkable, longest_stride }
import ./terrain { Terrain }

const headings = all_strides()

fn all_strides() -> List<(Int, Int)> {
  var strides = List<(Int, Int)>()
  for dy in -longest_stride..=longest_stride {
    for dx in -longest_stride..=longest_stride {
      if is_stride(dx, dy) { strides.push((dx, dy)) }
    }
  }

  strides
}

// The end of a trail that's being tried. `previous` is the position of the visit before it.
type Visit { point: Point, heading: Size?, previous: Size, cost: Int }

// Each visit is one allowed step from an earlier one, so they all lead back to the start.
spec fn lead_back(terrain: Terrain, grade: Grade, start: Point, visits: [Visit]) -> Bool {
  visits.size > 0 and visits[0].point == start and every i in 1..visits.size {
    visits[i].previous < i
      and can_step(terrain, grade, visits[visits[i].previous].point, visits[i].point)
  }
}

pub fn find_trail(
  terrain: Terrain,
  grade: Grade,
  dislike: Dislike,
  start: Point,
  goal: Point,
) -> List<Point>? {
  claim if result is some(trail) {
    trail.first() == start and trail.last() == goal and is_walkable(terrain, grade, trail)
  }

  if not terrain.can_stand_at(start) { return none }

  var costs = Costs(terrain, dislike, start, goal)
  var visits: List<Visit> = [Visit { point: start, heading: none, previous: 0, cost: 0 }]
  var frontier = Heap.of([Lead { visit: 0, estimate: 0 }], is_more_promising)
  while frontier.pop(is_more_promising) is some(lead) {
    invariant lead_back(terrain, grade, start, visits)

    here = visits[lead.visit]
    if here.point == goal { return trace_back(terrain, grade, start, visits, lead.visit) }
    if costs.is_outdone(here) { continue }

    for heading, (dx, dy) in headings {
      point = here.point.moved(dx, dy) else continue
      cost = costs.after_step(here, heading, point)
      if costs.is_worth_trying(point, heading, cost)
          and can_step(terrain, grade, here.point, point) {
        costs.record(point, heading, cost)
        estimate = cost + least_cost(terrain, grade, point, goal)
        frontier.push(Lead { visit: visits.size, estimate }, is_more_promising)
        visits.push(Visit { point, heading, previous: lead.visit, cost })
      }
    }
  }

  none
}

type Lead { visit: Size, estimate: Int }

fn is_more_promising(a: Lead, b: Lead) -> Bool { a.estimate < b.estimate }

// No trail is shorter than the straight line, or than the climb takes at the steepest grade.
fn least_cost(terrain: Terrain, grade: Grade, from: Point, goal: Point) -> Int {
  max(distance_cm(from, goal), terrain.rise(from, goal).abs() * 100 / grade)
}

fn trace_back(
  terrain: Terrain,
  grade: Grade,
  start: Point,
  visits: [Visit],
  last: Size,
) -> List<Point> {
  proved require lead_back(terrain, grade, start, visits) and last < visits.size
  proved require terrain.can_stand_at(start)
  claim result.first() == start and result.last() == visits[last].point
  claim is_walkable(terrain, grade, result)

  var at = last
  var trail: List<Point> = [visits[at].point]
  while at > 0 {
    invariant at < visits.size and trail.first() == visits[at].point

    at = visits[at].previous
    trail.insert(0, visits[at].point)
  }

  trail
}

// The price of each move, and the lowest costs that have been found so far.
type Costs {
  tolls: Grid<Int>,
  turns: List<List<Int>>,
  hairpin: Int,
  by_point: Grid<Int>,
  by_point_and_heading: List<Int>,
}

fn Costs.new(terrain: Terrain, dislike: Dislike, start: Point, goal: Point) -> Costs {
  Costs {
    tolls: Grid(point => effort.toll_percent(terrain, start, goal, point)),
    turns: headings.map(before => headings.map(after => effort.turn_cost(dislike, before, after))),
    hairpin: effort.hairpin_cost(dislike),
    by_point: Grid(_ => Int.max_value()),
    by_point_and_heading: List.filled(point_count * headings.size, Int.max_value()),
  }
}

fn slot(point: Point, heading: Size) -> Int { point.index() * headings.size + heading }

fn Costs.after_step(self, from: Visit, heading: Size, to: Point) -> Int {
  turn = if from.heading is some(before) { @turns[before][heading] } else { 0 }
  from.cost + turn + distance_cm(from.point, to) * @tolls.at(to) / 100
}

// No heading is worth more than a hairpin, since the cheapest arrival could turn to it for that.
fn Costs.is_worth_trying(self, point: Point, heading: Size, cost: Int) -> Bool {
  cost - @hairpin < @by_point.at(point) and cost < @by_point_and_heading[slot(point, heading)]
}

fn Costs.is_outdone(self, visit: Visit) -> Bool {
  heading = visit.heading else return false
  not @is_worth_trying(visit.point, heading, visit.cost - 1)
}

fn Costs.record(edit self, point: Point, heading: Size, cost: Int) {
  @by_point_and_heading[slot(point, heading)] = cost
  @by_point.set(point, min(cost, @by_point.at(point)))
}
