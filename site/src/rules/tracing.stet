// The proof that `rings` traces every line, and none twice. None of this runs.
part of contours

// How often an entrance has been used, by the rings that were found or the one that's been begun.
spec fn uses(
  heights: Grid<Height>,
  level: Height,
  found: [List<Spot>],
  begun: [Spot],
  edge: Edge,
) -> Int {
  require is_entrance(heights, level, edge)

  passes(found, crossing(heights, level, edge)) + begun.count_of(crossing(heights, level, edge))
}

// A ring has been followed from `first` as far as `next`. No entrance has been used twice, `traced`
// records the northern ones that have been used, and those two are the only loose ends.
spec fn is_partway(
  heights: Grid<Height>,
  level: Height,
  found: [List<Spot>],
  traced: Set<Cell>,
  begun: [Spot],
  first: Edge,
  next: Edge,
) -> Bool {
  opaque

  every edge: Edge {
    if is_entrance(heights, level, edge) {
      is_accounted_for(heights, level, found, traced, begun, first, next, edge)
    }
  }
}

spec fn is_accounted_for(
  heights: Grid<Height>,
  level: Height,
  found: [List<Spot>],
  traced: Set<Cell>,
  begun: [Spot],
  first: Edge,
  next: Edge,
  edge: Edge,
) -> Bool {
  require is_entrance(heights, level, edge)

  after = onward(heights, level, edge)
  (here, there) =
    (uses(heights, level, found, begun, edge), uses(heights, level, found, begun, after))
  here <= 1
    and (if edge.side is :north { traced.has(edge.cell) == (here == 1) })
    and there + (if after == next { 1 } else { 0 }) == here + (if after == first { 1 } else { 0 })
}

// Between one ring and the next, there are no loose ends at all.
spec fn is_in_step(
  heights: Grid<Height>,
  level: Height,
  found: [List<Spot>],
  traced: Set<Cell>,
) -> Bool {
  (every ring in found { is_ring(heights, level, ring) })
    and every edge: Edge { is_partway(heights, level, found, traced, [], edge, edge) }
}

spec fn has_swept(heights: Grid<Height>, level: Height, traced: Set<Cell>, x: Int, y: Int) -> Bool {
  every cell: Cell {
    if (cell.y < y or (cell.y == y and cell.x < x))
        and is_entrance(heights, level, Edge { cell, side: :north }) {
      traced.has(cell)
    }
  }
}

proof fn lines_never_merge(heights: Grid<Height>, level: Height, one: Edge, other: Edge) {
  require is_entrance(heights, level, one) and is_entrance(heights, level, other)
  claim (onward(heights, level, one) == onward(heights, level, other)) == (one == other)
}

proof fn a_piece_uses_one_entrance(
  heights: Grid<Height>,
  level: Height,
  found: [List<Spot>],
  begun: [Spot],
  edge: Edge,
  other: Edge,
) {
  spec longer = begun + [crossing(heights, level, edge)]

  require is_entrance(heights, level, edge) and is_entrance(heights, level, other)

  claim uses(heights, level, found, longer, other)
    == uses(heights, level, found, begun, other) + if other == edge { 1 } else { 0 }
}

proof fn one_more_piece(
  heights: Grid<Height>,
  level: Height,
  found: [List<Spot>],
  was_traced: Set<Cell>,
  traced: Set<Cell>,
  begun: [Spot],
  first: Edge,
  edge: Edge,
) {
  require is_entrance(heights, level, edge) and uses(heights, level, found, begun, edge) == 0
  require is_partway(heights, level, found, was_traced, begun, first, edge)
  require every cell: Cell {
    traced.has(cell) == (was_traced.has(cell) or edge == Edge { cell, side: :north })
  }

  spec longer = begun + [crossing(heights, level, edge)]
  spec next = onward(heights, level, edge)
  claim is_partway(heights, level, found, traced, longer, first, next)
  claim next == first or uses(heights, level, found, longer, next) == 0

  prove is_accounted_for(heights, level, found, was_traced, begun, first, edge, edge)
  a_piece_uses_one_entrance(heights, level, found, begun, edge, next)
  prove every other: Edge {
    if is_entrance(heights, level, other) {
      is_accounted_for(heights, level, found, traced, longer, first, next, other)
    }
  } by {
    lines_never_merge(heights, level, edge, other)
    a_piece_uses_one_entrance(heights, level, found, begun, edge, other)
    a_piece_uses_one_entrance(heights, level, found, begun, edge, onward(heights, level, other))
  }
}

proof fn closing_a_ring(
  heights: Grid<Height>,
  level: Height,
  found: [List<Spot>],
  traced: Set<Cell>,
  begun: [Spot],
  first: Edge,
) {
  require begun.size > 0 and is_partway(heights, level, found, traced, begun, first, first)

  spec more = found + [begun + [begun[0]]]
  claim every edge: Edge { is_partway(heights, level, more, traced, [], edge, edge) }

  prove every spot: Spot {
    passes(more, spot) == passes(found, spot) + begun.count_of(spot)
  }
}

// A line that never goes south can't close, since it can't turn back along a row either.
proof fn the_sweep_misses_nothing(
  heights: Grid<Height>,
  level: Height,
  found: [List<Spot>],
  traced: Set<Cell>,
  edge: Edge,
) {
  require is_in_step(heights, level, found, traced) and has_swept(heights, level, traced, 0, rows)
  require is_entrance(heights, level, edge)
  decreases (edge.cell.y + 1, room_in_row(edge))
  claim passes(found, crossing(heights, level, edge)) == 1

  prove is_accounted_for(heights, level, found, traced, [], edge, edge, edge)

  if edge.side is not :north {
    next = onward(heights, level, edge)
    if next.side is not :north {
      the_sweep_misses_nothing(heights, level, found, traced, next)
    }
  }
}

// At most how many more cells a line can cross before it has to leave its row.
spec fn room_in_row(entrance: Edge) -> Int {
  match entrance.side {
    :west => columns - entrance.cell.x
    :east => entrance.cell.x + 1
    :north | :south => columns + 2
  }
}
