// Traces contour lines by marching squares. nesting.stet proves that they never cross.
import ./grid { Grid, Point, columns, rows }
import ./terrain { Height }

part tracing

// Positions are in whole decimeters, and are drawn just as they are, so that no rounding or
// smoothing can bring two lines together.
pub const cell_size = 200
pub data Spot { x: Int, y: Int }

// The square between four survey points, named by its northwest one. There's a border of cells
// round the map, in which the land drops to zero, so that every line closes into a ring.
pub data Cell { x: Int, y: Int } where -1 <= x < columns and -1 <= y < rows

// Each side runs clockwise from the corner at (x, y), and faces the cell at (dx, dy).
pub table Side | x: Int | y: Int | dx: Int | dy: Int {
  north        | 0      | 0      | 0       | -1
  east         | 1      | 0      | 1       | 0
  south        | 1      | 1      | 0       | 1
  west         | 0      | 1      | -1      | 0
}

pub table clockwise(side: Side) -> Side {
  :north => :east
  :east  => :south
  :south => :west
  :west  => :north
}

pub data Edge { cell: Cell, side: Side }

// The height of the corner at which a side begins.
pub fn corner(heights: Grid<Height>, cell: Cell, side: Side) -> Height {
  (x, y) = (cell.x + side.x, cell.y + side.y)
  if 0 <= x < columns and 0 <= y < rows { heights.at(Point { x, y }) } else { 0 }
}

// A line enters a cell by a side that falls through its level.
pub fn is_entrance(heights: Grid<Height>, level: Height, edge: Edge) -> Bool {
  corner(heights, edge.cell, edge.side) >= level > corner(heights, edge.cell, clockwise(edge.side))
}

// It leaves by the next side that rises again. So at a saddle, the high ground stays joined.
pub fn exit(heights: Grid<Height>, level: Height, entrance: Edge) -> Edge {
  next = clockwise(entrance.side)
  opposite = clockwise(next)
  last = clockwise(opposite)
  if corner(heights, entrance.cell, opposite) >= level { return Edge { ..entrance, side: next } }
  if corner(heights, entrance.cell, last) >= level { return Edge { ..entrance, side: opposite } }
  Edge { ..entrance, side: last }
}

// The same edge, as the neighboring cell sees it.
fn Edge.flipped(self) -> Edge {
  Edge {
    cell: Cell { x: @cell.x + @side.dx, y: @cell.y + @side.dy },
    side: clockwise(clockwise(@side)),
  }
}

// How far from an edge's low end the level is reached. It's never right at an end, where lines
// from several edges would meet.
pub fn offset_from_low(low: Height, high: Height, level: Height) -> Int {
  require low < level <= high
  claim 0 < result < cell_size

  1 + (level - low) * (cell_size - 2) / (high - low)
}

// How far clockwise along an edge the level is reached.
pub fn offset(heights: Grid<Height>, level: Height, edge: Edge) -> Int {
  first = corner(heights, edge.cell, edge.side)
  second = corner(heights, edge.cell, clockwise(edge.side))
  if first < second {
    offset_from_low(first, second, level)
  } else {
    cell_size - offset_from_low(second, first, level)
  }
}

// A place on a side, measured from its cell's northwest corner.
pub fn Side.spot(self, along: Int) -> Spot {
  match self {
    :north => Spot { x: along, y: 0 }
    :east => Spot { x: cell_size, y: along }
    :south => Spot { x: cell_size - along, y: cell_size }
    :west => Spot { x: 0, y: cell_size - along }
  }
}

pub fn Edge.spot(self, along: Int) -> Spot {
  in_cell = @side.spot(along)
  Spot { x: @cell.x * cell_size + in_cell.x, y: @cell.y * cell_size + in_cell.y }
}

pub fn crossing(heights: Grid<Height>, level: Height, edge: Edge) -> Spot {
  spec first = corner(heights, edge.cell, edge.side)
  spec second = corner(heights, edge.cell, clockwise(edge.side))

  proved require min(first, second) < level <= max(first, second)
  claim never panics

  edge.spot(offset(heights, level, edge))
}

// Whether two spots are the ends of a line's way through one cell.
pub spec fn is_piece(heights: Grid<Height>, level: Height, from: Spot, to: Spot) -> Bool {
  any edge: Edge {
    is_entrance(heights, level, edge)
      and from == crossing(heights, level, edge)
      and to == crossing(heights, level, exit(heights, level, edge))
  }
}

pub spec fn is_line(heights: Grid<Height>, level: Height, spots: [Spot]) -> Bool {
  every i in 1..spots.size { is_piece(heights, level, spots[i - 1], spots[i]) }
}

// How often the rings pass through a spot. A ring's two ends count as one.
pub spec fn passes(found: [List<Spot>], spot: Spot) -> Int {
  claim result >= 0

  found.sum(ring => ring[..max(ring.size - 1, 0)].count_of(spot))
}

pub spec fn is_ring(heights: Grid<Height>, level: Height, spots: [Spot]) -> Bool {
  spots.size > 1 and spots.first() == spots.last() and is_line(heights, level, spots)
}

// These are all the rings at the level, and none is there twice: wherever the land falls through
// the level between two neighboring points, just one of them passes, once.
pub spec fn are_all_rings(heights: Grid<Height>, level: Height, found: [List<Spot>]) -> Bool {
  (every ring in found { is_ring(heights, level, ring) }) and every edge: Edge {
    if is_entrance(heights, level, edge) { passes(found, crossing(heights, level, edge)) == 1 }
  }
}

// The rings round all the land that's at least as high as the level. Each ends on its first spot,
// and has the higher land on its right.
pub fn rings(heights: Grid<Height>, level: Height) -> List<List<Spot>> {
  claim are_all_rings(heights, level, result)

  var found = List<List<Spot>>()
  var traced = Set<Cell>()
  for y in 0..rows {
    invariant is_in_step(heights, level, found, traced) and has_swept(heights, level, traced, 0, y)

    for x in 0..columns {
      invariant is_in_step(heights, level, found, traced)
        and has_swept(heights, level, traced, x, y)

      // Every ring enters some cell from the north.
      edge = Edge { cell: Cell { x, y }, side: :north }
      if is_entrance(heights, level, edge) and not traced.has(edge.cell) {
        add_ring(heights, level, edge, edit found, edit traced)
      }
    }
  }

  prove every edge: Edge {
    if is_entrance(heights, level, edge) { passes(found, crossing(heights, level, edge)) == 1 }
  } by {
    the_sweep_misses_nothing(heights, level, found, traced, edge)
  }

  found
}

fn add_ring(
  heights: Grid<Height>,
  level: Height,
  first: Edge,
  edit found: List<List<Spot>>,
  edit traced: Set<Cell>,
) {
  proved require is_in_step(heights, level, found, traced)
  proved require is_entrance(heights, level, first)
    and first.side is :north
    and not traced.has(first.cell)
  claim is_in_step(heights, level, found, traced) and traced.has(first.cell)
  claim every cell: Cell {
    if (old traced).has(cell) { traced.has(cell) }
  }

  var edge = first
  var ring = List<Spot>()
  loop {
    invariant is_entrance(heights, level, edge)
    invariant is_line(heights, level, ring + [crossing(heights, level, edge)])
    invariant if ring.is_empty() {
      edge == first
    } else {
      ring[0] == crossing(heights, level, first) and traced.has(first.cell)
    }

    invariant is_partway(heights, level, found, traced, ring, first, edge)
    invariant uses(heights, level, found, ring, edge) == 0
    invariant every cell: Cell {
      if (old traced).has(cell) { traced.has(cell) }
    }

    spec (was_traced, so_far) = (traced, ring)
    if edge.side is :north { traced.add(edge.cell) }
    ring.push(crossing(heights, level, edge))
    proof one_more_piece(heights, level, found, was_traced, traced, so_far, first, edge)
    edge = onward(heights, level, edge)
    if edge == first { break }
  }

  proof closing_a_ring(heights, level, found, traced, ring, first)
  ring.push(ring[0])
  found.push(ring)
}

// Where a line enters the next cell.
fn onward(heights: Grid<Height>, level: Height, entrance: Edge) -> Edge {
  proved require is_entrance(heights, level, entrance)
  claim never panics
  claim is_entrance(heights, level, result)
  claim is_piece(
    heights,
    level,
    crossing(heights, level, entrance),
    crossing(heights, level, result),
  )

  exit(heights, level, entrance).flipped()
}
