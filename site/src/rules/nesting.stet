// The proof that contour lines never cross, or even touch, on any terrain. None of this runs.
import ./contours { Cell, Edge, Side, Spot, cell_size, crossing, exit, is_entrance, offset }
import ./grid { Grid }
import ./terrain { Height }
import ./units { Units }

// Two levels on one map are at least this far apart, in either units.
const least_gap_cm = 2_000

// One line's straight way through one cell. `contours.rings` claims to be made of these.
pub data Piece { level: Height, entrance: Edge }

spec fn is_contour(heights: Grid<Height>, piece: Piece) -> Bool {
  is_entrance(heights, piece.level, piece.entrance)
}

// The other piece is at the same level, or at least one contour higher.
spec fn are_spaced(one: Piece, other: Piece) -> Bool {
  one.level == other.level or one.level + least_gap_cm <= other.level
}

spec fn start(heights: Grid<Height>, piece: Piece) -> Spot {
  require is_contour(heights, piece)

  crossing(heights, piece.level, piece.entrance)
}

spec fn end(heights: Grid<Height>, piece: Piece) -> Spot {
  require is_contour(heights, piece)

  crossing(heights, piece.level, exit(heights, piece.level, piece.entrance))
}

// Whether s/n of the way from a to b is the same place as t/n of the way from c to d.
spec fn meet(a: Spot, b: Spot, c: Spot, d: Spot, s: Int, t: Int, n: Int) -> Bool {
  blend(a.x, b.x, s, n) == blend(c.x, d.x, t, n) and blend(a.y, b.y, s, n) == blend(c.y, d.y, t, n)
}

// This is multiplied by `whole`, to keep it exact.
spec fn blend(from: Int, to: Int, part: Int, whole: Int) -> Int {
  from * (whole - part) + to * part
}

// A stretch of a drawn line: the one that ends at `rings[ring][end]`.
pub data Stretch { level: Height, rings: List<List<Spot>>, ring: Size, end: Size }
  where ring < rings.size and 0 < end < rings[ring].size

spec fn Stretch.from(self) -> Spot { @rings[@ring][@end - 1] }

spec fn Stretch.to(self) -> Spot { @rings[@ring][@end] }

// Its level is a multiple of 20 m, or of 100 ft.
spec fn is_on_map(heights: Grid<Height>, units: Units, stretch: Stretch) -> Bool {
  is_round = if units is :miles { stretch.level % 3_048 == 0 } else { stretch.level % 2_000 == 0 }
  is_round and contours.are_all_rings(heights, stretch.level, stretch.rings)
}

// No two stretches meet, whether they're at two levels, on two rings at one level, or on one ring.
pub proof fn rings_never_meet(
  heights: Grid<Height>,
  units: Units,
  one: Stretch,
  other: Stretch,
  s: Int,
  t: Int,
  n: Int,
) {
  require is_on_map(heights, units, one)
    and is_on_map(heights, units, other)
    and 0 <= s < n
    and 0 <= t < n
  require one.level < other.level
    or (one.level == other.level
      and identical(one.rings, other.rings)
      and (one.ring, one.end) != (other.ring, other.end))
  claim not meet(one.from(), one.to(), other.from(), other.to(), s, t, n)

  prove contours.is_piece(heights, one.level, one.from(), one.to())
  prove contours.is_piece(heights, other.level, other.from(), other.to())

  if one.level == other.level and one.from() == other.from() { is_passed_twice(one, other) }
  prove every a: Edge {
    every b: Edge {
      if enters_by(heights, one, a) and enters_by(heights, other, b) {
        not meet(one.from(), one.to(), other.from(), other.to(), s, t, n)
      }
    }
  } by {
    contours_never_meet(
      heights,
      Piece { level: one.level, entrance: a },
      Piece { level: other.level, entrance: b },
      s,
      t,
      n,
    )
  }
}

spec fn enters_by(heights: Grid<Height>, stretch: Stretch, entrance: Edge) -> Bool {
  piece = Piece { level: stretch.level, entrance }
  is_contour(heights, piece)
    and stretch.from() == start(heights, piece)
    and stretch.to() == end(heights, piece)
}

proof fn is_passed_twice(one: Stretch, other: Stretch) {
  require identical(one.rings, other.rings) and (one.ring, one.end) != (other.ring, other.end)
  require one.from() == other.from()
  claim contours.passes(one.rings, one.from()) >= 2

  // Either two rings each pass the spot, or one ring passes it twice.
  (rings, spot) = (one.rings, one.from())
  (first, second) = (min(one.ring, other.ring), max(one.ring, other.ring))
  each_ring_counts(rings, second, spot)
  if first < second {
    each_ring_counts(rings.without(second), first, spot)
    each_start_counts(rings[one.ring], one.end - 1)
    each_start_counts(rings[other.ring], other.end - 1)
  } else {
    each_start_counts(rings[first][..max(one.end, other.end)], min(one.end, other.end) - 1)
  }
}

proof fn each_ring_counts(rings: [List<Spot>], at: Int, spot: Spot) {
  require 0 <= at < rings.size and rings[at].size > 0
  claim contours.passes(rings, spot)
    == contours.passes(rings.without(at), spot) + rings[at][..rings[at].size - 1].count_of(spot)
}

proof fn each_start_counts(ring: [Spot], at: Int) {
  require 0 <= at < ring.size - 1
  claim ring[..ring.size - 1].count_of(ring[at]) > ring[..at].count_of(ring[at])
}

// Two different pieces have no place in common. A piece's far end is left out, since that's where
// the next piece of its line starts.
pub proof fn contours_never_meet(
  heights: Grid<Height>,
  one: Piece,
  other: Piece,
  s: Int,
  t: Int,
  n: Int,
) {
  require is_contour(heights, one) and is_contour(heights, other)
  require one != other and are_spaced(one, other) and 0 <= s < n and 0 <= t < n
  claim not meet(
    start(heights, one),
    end(heights, one),
    start(heights, other),
    end(heights, other),
    s,
    t,
    n,
  )

  (a, b) = (start(heights, one), end(heights, one))
  (c, d) = (start(heights, other), end(heights, other))
  spans_its_cell(heights, one)    // Each piece runs from one side of its cell to another,
  spans_its_cell(heights, other)  // and so stays inside that cell.
  if s == 0 and t == 0 {
    starts_differ(heights, one, other)
  } else if one.entrance.cell == other.entrance.cell {
    higher_is_on_the_right(heights, one, other)
    same_side_never_meets(a, b, c, d, s, t, n)
  } else if s > 0 {
    other_cells_never_meet(one.entrance.cell, other.entrance.cell, a, b, c, d, s, t, n)
  } else {
    other_cells_never_meet(other.entrance.cell, one.entrance.cell, c, d, a, b, t, s, n)
  }
}

// Both ends are in the cell's column or row, and they aren't both on the same border of it.
spec fn spans(cell: Int, from: Int, to: Int) -> Bool {
  (low, high) = (cell * cell_size, (cell + 1) * cell_size)
  low <= from <= high and low <= to <= high and 2 * low < from + to < 2 * high
}

spec fn is_chord(cell: Cell, from: Spot, to: Spot) -> Bool {
  spans(cell.x, from.x, to.x) and spans(cell.y, from.y, to.y)
}

proof fn spans_its_cell(heights: Grid<Height>, piece: Piece) {
  require is_contour(heights, piece)
  claim is_chord(piece.entrance.cell, start(heights, piece), end(heights, piece))

  // It comes in by one side of the cell, and leaves by another.
  way_out = exit(heights, piece.level, piece.entrance)
  (i, j) = (offset(heights, piece.level, piece.entrance), offset(heights, piece.level, way_out))
  two_sides_make_a_chord(piece.entrance, way_out, i, j)
}

proof fn two_sides_make_a_chord(a: Edge, b: Edge, i: Int, j: Int) {
  require a.cell == b.cell and a.side != b.side and 0 < i < cell_size and 0 < j < cell_size
  claim is_chord(a.cell, a.spot(i), b.spot(j))
}

proof fn blend_is_inside(cell: Int, from: Int, to: Int, part: Int, whole: Int) {
  require spans(cell, from, to) and 0 <= part < whole

  spec past = blend(from, to, part, whole) - cell * cell_size * whole
  claim 0 <= past <= cell_size * whole
  claim if part > 0 { 0 < past < cell_size * whole }
}

// Between its ends, a piece is strictly inside its own cell.
proof fn other_cells_never_meet(
  cell: Cell,
  other: Cell,
  a: Spot,
  b: Spot,
  c: Spot,
  d: Spot,
  s: Int,
  t: Int,
  n: Int,
) {
  require cell != other and is_chord(cell, a, b) and is_chord(other, c, d)
  require 0 < s < n and 0 <= t < n
  claim not meet(a, b, c, d, s, t, n)

  blend_is_inside(cell.x, a.x, b.x, s, n)
  blend_is_inside(cell.y, a.y, b.y, s, n)
  blend_is_inside(other.x, c.x, d.x, t, n)
  blend_is_inside(other.y, c.y, d.y, t, n)
}

// Rounding never brings two levels together on an edge, even under the tallest cliff.
proof fn levels_keep_their_order(low: Height, high: Height, lower: Height, higher: Height) {
  require low < lower and lower + least_gap_cm <= higher <= high
  claim contours.offset_from_low(low, high, lower) < contours.offset_from_low(low, high, higher)
}

proof fn edge_keeps_order(heights: Grid<Height>, edge: Edge, lower: Height, higher: Height) {
  spec first = contours.corner(heights, edge.cell, edge.side)
  spec second = contours.corner(heights, edge.cell, contours.clockwise(edge.side))
  claim if first < lower and lower + least_gap_cm <= higher <= second {
    offset(heights, lower, edge) < offset(heights, higher, edge)
  }

  claim if second < lower and lower + least_gap_cm <= higher <= first {
    offset(heights, lower, edge) > offset(heights, higher, edge)
  }

  (low, high) = (min(first, second), max(first, second))
  if low < lower and lower + least_gap_cm <= higher <= high {
    // Both are measured from the low end, whichever way the edge runs.
    levels_keep_their_order(low, high, lower, higher)
  }
}

proof fn starts_differ(heights: Grid<Height>, one: Piece, other: Piece) {
  require is_contour(heights, one) and is_contour(heights, other)
  require one != other and are_spaced(one, other)
  claim start(heights, one) != start(heights, other)
}

// This is positive if the spot is on the right of someone who walks from a to b.
spec fn to_the_right(a: Spot, b: Spot, spot: Spot) -> Int {
  (b.x - a.x) * (spot.y - a.y) - (b.y - a.y) * (spot.x - a.x)
}

// How far clockwise round its cell a place on a side is, from the northwest corner.
spec fn way_round(side: Side, along: Int) -> Int { Int(side) * cell_size + along }

spec fn are_clockwise(a: Int, b: Int, c: Int) -> Bool { a < b < c or b < c < a or c < a < b }

proof fn cell_is_convex(a: Edge, b: Edge, c: Edge, i: Int, j: Int, k: Int) {
  require a.cell == b.cell and b.cell == c.cell and a.side != b.side
  require 0 < i < cell_size and 0 < j < cell_size and 0 < k < cell_size
  require are_clockwise(way_round(a.side, i), way_round(b.side, j), way_round(c.side, k))
  claim to_the_right(a.spot(i), b.spot(j), c.spot(k)) > 0

  square_is_convex(a.side, b.side, c.side, i, j, k)
  moving_keeps_sides(
    a.side.spot(i),
    b.side.spot(j),
    c.side.spot(k),
    a.spot(i),
    b.spot(j),
    c.spot(k),
  )
}

proof fn square_is_convex(a: Side, b: Side, c: Side, i: Int, j: Int, k: Int) {
  require a != b and 0 < i < cell_size and 0 < j < cell_size and 0 < k < cell_size
  require are_clockwise(way_round(a, i), way_round(b, j), way_round(c, k))
  claim to_the_right(a.spot(i), b.spot(j), c.spot(k)) > 0

  rectangles_have_area(i, j)
  rectangles_have_area(j, k)
  rectangles_have_area(k, i)
  prove to_the_right(a.spot(i), b.spot(j), c.spot(k)) > 0 by {
    cases a
    cases b
    cases c
  }
}

// A place inside a cell divides it into four rectangles.
proof fn rectangles_have_area(x: Int, y: Int) {
  require 0 < x < cell_size and 0 < y < cell_size
  claim x * y > 0 and (cell_size - x) * (cell_size - y) > 0
  claim x * (cell_size - y) > 0 and (cell_size - x) * y > 0
}

proof fn moving_keeps_sides(a: Spot, b: Spot, c: Spot, new_a: Spot, new_b: Spot, new_c: Spot) {
  require new_b.x - new_a.x == b.x - a.x and new_b.y - new_a.y == b.y - a.y
  require new_c.x - new_a.x == c.x - a.x and new_c.y - new_a.y == c.y - a.y
  claim to_the_right(new_a, new_b, new_c) == to_the_right(a, b, c)
}

// The cell's border is below a piece's level all the way from its entrance to its exit. So any
// other crossing at that level or above is on the rest of the border.
proof fn crossing_is_on_the_right(heights: Grid<Height>, piece: Piece, level: Height, edge: Edge) {
  spec first = contours.corner(heights, edge.cell, edge.side)
  spec second = contours.corner(heights, edge.cell, contours.clockwise(edge.side))
  spec way_out = exit(heights, piece.level, piece.entrance)

  require is_contour(heights, piece) and edge.cell == piece.entrance.cell
  require min(first, second) < level <= max(first, second)
  require level >= piece.level + least_gap_cm
    or (level == piece.level and edge != piece.entrance and edge != way_out)

  claim to_the_right(start(heights, piece), end(heights, piece), crossing(heights, level, edge)) > 0

  edge_keeps_order(heights, edge, piece.level, level)
  (i, j) = (offset(heights, piece.level, piece.entrance), offset(heights, piece.level, way_out))
  cell_is_convex(piece.entrance, way_out, edge, i, j, offset(heights, level, edge))
}

proof fn higher_is_on_the_right(heights: Grid<Height>, one: Piece, other: Piece) {
  require is_contour(heights, one) and is_contour(heights, other)
  require one != other and are_spaced(one, other) and one.entrance.cell == other.entrance.cell
  claim to_the_right(start(heights, one), end(heights, one), start(heights, other)) > 0
  claim to_the_right(start(heights, one), end(heights, one), end(heights, other)) > 0

  crossing_is_on_the_right(heights, one, other.level, other.entrance)

  // The same goes for where it leaves.
  crossing_is_on_the_right(heights, one, other.level, exit(heights, other.level, other.entrance))
}

proof fn same_side_never_meets(a: Spot, b: Spot, c: Spot, d: Spot, s: Int, t: Int, n: Int) {
  require to_the_right(a, b, c) > 0 and to_the_right(a, b, d) > 0 and 0 <= t < n
  claim not meet(a, b, c, d, s, t, n)

  prove blend(to_the_right(a, b, c), to_the_right(a, b, d), t, n) > 0
}
