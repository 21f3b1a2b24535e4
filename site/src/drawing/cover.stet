// The symbols for what covers the ground: woods, scree and rock.
import random
import extra/perlin { Noise }
import ../rules/contours { Spot, cell_size }
import ../rules/grid { Grid, Point }
import ../rules/mountain { Seed }
import ../rules/terrain { Ground, Height, Terrain }
import ./paths

const tree_line_m = 1_790.0

// Woods are only scenery, and make no difference to a trail.
pub fn woods(heights: Grid<Height>, seed: Seed) -> Text {
  patches = Noise { grid_spacing: 620.0, octaves: 4, seed: u64(seed) }
  vigor = Grid<Height>(point => {
    (x, y) = mountain.meters(point)
    shelter = min(tree_line_m - F64(heights.at(point)) / 100.0, 35.0)
    (10_000.0 + 10.0 * shelter + 1_500.0 * patches.sample(x, y)).to_int_clamped(0, 20_000)
  })

  paths.lines(contours.rings(vigor, 10_000))
}

// Each stone is a stroke of no length, which a round cap makes into a dot.
pub fn stones(terrain: Terrain) -> Text {
  scatter(terrain, :scree, 2, (_, spot) => "M{spot.x},{spot.y}h0")
}

// Short strokes that run down the fall line, as rock is drawn by hand.
pub fn hachures(terrain: Terrain) -> Text {
  scatter(terrain, :cliff, 3, (point, spot) => {
    (east, south) = mountain.gradient(terrain.heights, point)
    hachure = Hachure(point, spot, south.atan2(east))
    paths.line([hachure.from, hachure.to])
  })
}

// No trail touches a square of cliff, so none is drawn through a stroke that stays inside one.
type Hachure { square: Point, from: Spot, to: Spot }
  claim is_inside(@square, @from) and is_inside(@square, @to)

spec fn is_inside(square: Point, spot: Spot) -> Bool {
  2 * (spot.x - square.x * cell_size).abs() < cell_size
    and 2 * (spot.y - square.y * cell_size).abs() < cell_size
}

fn Hachure.new(square: Point, near: Spot, bearing: F64) -> Hachure {
  (dx, dy) = ((95.0 * bearing.cos()).to_int_clamped(), (95.0 * bearing.sin()).to_int_clamped())
  (x, y) = (with_room(square.x, near.x, dx), with_room(square.y, near.y, dy))
  Hachure { square, from: Spot { x: x - dx, y: y - dy }, to: Spot { x: x + dx, y: y + dy } }
}

// Slides a stroke's middle until it has room to reach both ways in its column or row.
fn with_room(line: Int, middle: Int, reach: Int) -> Int {
  slack = cell_size / 2 - 1 - reach.abs()
  middle.clamp(line * cell_size - slack, line * cell_size + slack)
}

// Each square seeds its own marks, so they stay put while the ground round them changes.
fn scatter(
  terrain: Terrain,
  ground: Ground,
  per_square: Int,
  mark: fn(Point, Spot) -> Text,
) -> Text {
  spread = cell_size * 4 / 5
  var path = ""
  for point in grid.all_points() {
    if terrain.ground.at(point) != ground { continue }
    var rng = random.new(u64(point.index()))
    middle = paths.spot_of(point)
    for _ in 0..per_square {
      (dx, dy) = (rng.below(spread) - spread / 2, rng.below(spread) - spread / 2)
      path.add(mark(point, Spot { x: middle.x + dx, y: middle.y + dy }))
    }
  }

  path
}
