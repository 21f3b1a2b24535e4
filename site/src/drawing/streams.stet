// Brooks run wherever enough land drains. They're only scenery, and a trail may ford them.
import ../rules/grid { Grid, Point, columns, rows }
import ../rules/terrain { Height }
import ./paths

// How many points have to drain through a place before a brook springs there.
const least_catchment = 330
const neighbors = [(1, 0), (0, 1), (-1, 0), (0, -1), (1, 1), (-1, 1), (-1, -1), (1, -1)]

pub fn brooks(heights: Grid<Height>) -> Text {
  (outlets, upward) = drainage(heights)
  var catchment = Grid(_ => 1), is_wet = Grid(_ => false), path = ""
  for point in reverse upward {
    if outlets.at(point) is some(below) {
      catchment.set(below, catchment.at(below) + catchment.at(point))
    }

    if catchment.at(point) >= least_catchment and not is_wet.at(point) {
      course = run_down(outlets, point, edit is_wet)
      path.add(paths.line(paths.smoothed(course.map(paths.spot_of))))
    }
  }

  path
}

// Follows a brook until it joins another or leaves the map.
fn run_down(outlets: Grid<Point?>, spring: Point, edit is_wet: Grid<Bool>) -> List<Point> {
  var course: List<Point> = [spring]
  var point = spring
  while not is_wet.at(point) {
    is_wet.set(point, true)
    point = outlets.at(point) else break
    course.push(point)
  }

  course
}

// Floods the map from its edges, lowest first, so that even a hollow finds its outlet. Returns
// where each point drains to, and all the points, with each one after its outlet.
fn drainage(heights: Grid<Height>) -> (Grid<Point?>, List<Point>) {
  var outlets = Grid<Point?>(_ => none), upward = List<Point>()
  rim = grid.all_points()
    .filter(is_on_edge)
    .map(point => Shore { point, height: heights.at(point) })
  var shores = Heap.of(rim, is_lower)
  while shores.pop(is_lower) is some(shore) {
    upward.push(shore.point)
    for (dx, dy) in neighbors {
      point = shore.point.moved(dx, dy) else continue
      if is_on_edge(point) or outlets.at(point) is not none { continue }
      outlets.set(point, shore.point)
      shores.push(Shore { point, height: heights.at(point) }, is_lower)
    }
  }

  (outlets, upward)
}

type Shore { point: Point, height: Height }

fn is_lower(a: Shore, b: Shore) -> Bool { a.height < b.height }

fn is_on_edge(point: Point) -> Bool {
  point.x == 0 or point.y == 0 or point.x == columns - 1 or point.y == rows - 1
}
