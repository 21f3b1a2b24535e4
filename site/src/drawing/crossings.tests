// Looks for crossings in SVG paths by plain geometry, knowing nothing of how they were traced.

pub data Stroke { from: (Int, Int), to: (Int, Int) }

// Reads a path such as "M1,2 3,4 5,6M7,8 9,9".
fn strokes_in(path: Str) -> List<Stroke> {
  path.split('M').list()[1..].flat_map(line => {
    spots = line.split(' ').list().map(pair => {
      (x, y) = pair.cut(',')
      (x.to_int() else panic("no x"), y?.to_int() else panic("no y"))
    })

    List.filled_by(spots.size - 1, i => Stroke { from: spots[i], to: spots[i + 1] })
  })
}

fn Stroke.side_of(self, spot: (Int, Int)) -> Int {
  ((@to.0 - @from.0) * (spot.1 - @from.1) - (@to.1 - @from.1) * (spot.0 - @from.0)).clamp(-1, 1)
}

// Its far end is left out, since the next stroke starts there.
fn Stroke.has(self, spot: (Int, Int)) -> Bool {
  spot != @to
    and @side_of(spot) == 0
    and min(@from.0, @to.0) <= spot.0 <= max(@from.0, @to.0)
    and min(@from.1, @to.1) <= spot.1 <= max(@from.1, @to.1)
}

fn meet(a: Stroke, b: Stroke) -> Bool {
  a.has(b.from)
    or b.has(a.from)
    or (a.side_of(b.from) * a.side_of(b.to) < 0 and b.side_of(a.from) * b.side_of(a.to) < 0)
}

// Only strokes that share a tile of this size are compared.
const tile = 150

fn tiles_between(a: Int, b: Int) -> List<Int> {
  (first, last) = (min(a, b).floor_div(tile), max(a, b).floor_div(tile))
  List.filled_by(last - first + 1, i => first + i)
}

// Two strokes that cross or touch, in any of these closed paths.
pub fn find_crossing(paths: [Text]) -> (Stroke, Stroke)? {
  var by_tile = Map<(Int, Int), List<Stroke>>()
  for path in paths {
    for stroke in strokes_in(path) {
      for x in tiles_between(stroke.from.0, stroke.to.0) {
        for y in tiles_between(stroke.from.1, stroke.to.1) {
          edit nearby = by_tile.get_or_insert((x, y), [])
          if nearby.first_where(other => meet(stroke, other)) is some(other) {
            return (other, stroke)
          }

          nearby.push(stroke)
        }
      }
    }
  }

  none
}

// The first stroke of a path that any stroke of the other crosses or touches.
pub fn first_crossed(path: Str, other: Str) -> Stroke? {
  others = strokes_in(other)
  strokes_in(path).first_where(stroke => others.any(it => meet(stroke, it)))
}

const square = "M0,0 400,0 400,400 0,400 0,0"

test "a crossing, a touch, a repeat and a figure of eight are all found" {
  other = each(
    "M200,200 600,200 600,600 200,200",
    "M400,200 600,100 600,300 400,200",
    square,
    "M500,0 700,200 700,0 500,200 500,0",
  )
  expect find_crossing([square, other]) is not none
}

expect find_crossing([square, "M1,1 399,1 399,399 1,1"]) is none
expect first_crossed("M300,200 500,200", square) == Stroke { from: (300, 200), to: (500, 200) }
expect first_crossed("M300,200 399,200", square) is none
