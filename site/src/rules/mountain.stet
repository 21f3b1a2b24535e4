// Raises a mountain from the dials. Lengths here are in meters.
import random
import extra/perlin { Noise }
import ./grid { Grid, Point, spacing_m }
import ./terrain { Ground, Height, Terrain }

pub const seed_count = 1_000_000

pub type Seed = Int where 0 <= it < seed_count
pub type Dial = Int where 0 <= it <= 10
pub data Shape { seed: Seed, height: Dial, ridges: Dial, cliffs: Dial, scree: Dial }

const valley_floor = 1_500.0
const crown_radius = 150.0
const lake_radius = 95.0

// Cliffs follow layers of hard rock, which lie this far above one another.
const layer_gap = 150.0

// The lake is dug so that `shore` is dry land at the water's edge.
pub fn raise(shape: Shape, shore: Point) -> Terrain {
  land = Land(shape)
  lake = Lake(land, shore)
  samples = Grid(point => land.sample(lake, point))
  heights = Grid<Height>(point => (samples.at(point).height * 100.0).to_int_clamped(0, 350_000))
  ground = Grid<Ground>(point => {
    if point == shore {
      :firm
    } else {
      land.ground(point, samples.at(point), steepness(heights, point))
    }
  })

  Terrain { heights, ground }
}

// How fast the land rises to the east and to the south, where 1 is 45°.
pub fn gradient(heights: Grid<Height>, point: Point) -> (F64, F64) {
  (slope_along(heights, point, 1, 0), slope_along(heights, point, 0, 1))
}

fn slope_along(heights: Grid<Height>, point: Point, dx: Int, dy: Int) -> F64 {
  behind = point.moved(-dx, -dy) else point
  ahead = point.moved(dx, dy) else point
  F64(heights.at(ahead) - heights.at(behind)) / F64(grid.distance_cm(behind, ahead))
}

fn steepness(heights: Grid<Height>, point: Point) -> F64 {
  (east, south) = gradient(heights, point)
  east.hypot(south)
}

pub fn meters(point: Point) -> (F64, F64) { (F64(point.x * spacing_m), F64(point.y * spacing_m)) }

// Eases from 0 at `low` to 1 at `high`.
fn ease(value: F64, low: F64, high: F64) -> F64 {
  t = ((value - low) / (high - low)).clamp(0.0, 1.0)
  t * t * (3.0 - 2.0 * t)
}

fn share(dial: Dial) -> F64 { F64(dial) / 10.0 }

type Land { shape: Shape, peak_x: F64, peak_y: F64, uplift: F64 }

// `rubble` is high at the foot of a cliff, and `lake_distance` is 1 at the water's edge.
type Sample { height: F64, is_rock: Bool, rubble: F64, lake_distance: F64 }

fn Land.new(shape: Shape) -> Land {
  var rng = random.new(u64(shape.seed))
  Land {
    shape,
    peak_x: 1_650.0 + 350.0 * rng.float(),
    peak_y: 650.0 + 250.0 * rng.float(),
    uplift: 140.0 * rng.float() - 70.0,
  }
}

// Each feature has noise of its own, with bumps that are about `size` apart.
table Feature | size: F64 | octaves: perlin.Octaves {
  bend_east   | 900.0     | 2
  bend_south  | 900.0     | 2
  spurs       | 1.15      | 1
  ribs        | 800.0     | 2
  bumps       | 420.0     | 3
  outcrops    | 750.0     | 2
  layers      | 900.0     | 2
  scree       | 520.0     | 3
  shoreline   | 260.0     | 1
}

fn Land.noise(self, feature: Feature, x: F64, y: F64) -> F64 {
  seed = u64(@shape.seed * Feature.all.size + Int(feature))
  Noise { grid_spacing: feature.size, octaves: feature.octaves, seed }.sample(x, y)
}

// The height before there are any cliffs or a lake. Each `hypot` with a constant rounds off what
// would be a point or a crease, on which no gentle trail could stand.
fn Land.body(self, x: F64, y: F64) -> F64 {
  east = x - @peak_x + 110.0 * @noise(:bend_east, x, y)
  south = y - @peak_y + 110.0 * @noise(:bend_south, x, y)
  distance = east.hypot(south).hypot(crown_radius)

  // The spurs depend only on the bearing from the peak, so they radiate from it.
  ridges = share(@shape.ridges) * ease(distance, crown_radius, 520.0)
  valley = @noise(:spurs, east / distance, south / distance).hypot(0.12) - 0.4
  rib = 0.3 - @noise(:ribs, x, y).hypot(0.1)
  cone = (-(distance - crown_radius) * (1.0 + 0.8 * ridges * valley) / 1_080.0).exp()

  relief = 450.0 + 700.0 * share(@shape.height)
  valley_floor + relief * (cone + 0.09 * ridges * rib + 0.012 * @noise(:bumps, x, y))
}

fn Land.sample(self, lake: Lake, point: Point) -> Sample {
  (x, y) = meters(point)
  lake_distance = lake.distance(self, x, y)
  smooth = lake.level + (@body(x, y) - lake.level) * ease(lake_distance.sqrt(), 1.0, 1.9)

  // An outcrop gathers much of a layer's rise into a wall, halfway up the layer.
  exposure = @noise(:outcrops, x, y) + 1.1 * share(@shape.cliffs).sqrt() - 0.8
  outcrop = if @shape.cliffs == 0 {
    0.0
  } else {
    ease(exposure, -0.15, 0.2) * ease(lake_distance, 1.3, 2.2)
  }

  in_layer = (smooth / layer_gap + 0.4 * @noise(:layers, x, y)).floor_mod(1.0)
  wall = outcrop * 0.22 * layer_gap * (ease(in_layer, 0.4, 0.6) - in_layer)

  Sample {
    height: smooth + wall + @uplift + ease(lake_distance, 1.0, 1.3),
    is_rock: (in_layer - 0.5).abs() < 0.17 * outcrop - 0.05,
    rubble: if in_layer < 0.5 { outcrop * ease(in_layer, 0.0, 0.4) } else { 0.0 },
    lake_distance,
  }
}

fn Land.ground(self, point: Point, sample: Sample, slope: F64) -> Ground {
  if sample.lake_distance < 1.0 { return :water }
  if sample.is_rock and slope > 0.55 { return :cliff }

  (x, y) = meters(point)
  looseness = 0.6 * @noise(:scree, x, y) + 0.4 * sample.rubble + min(slope, 0.6)
  if @shape.scree > 0 and looseness > 1.0 - 0.7 * share(@shape.scree) { :scree } else { :firm }
}

type Lake { x: F64, y: F64, level: F64, wobble_at_shore: F64 }

// The water lies on the peak's side of the shore, as a tarn does behind its outlet.
fn Lake.new(land: Land, shore: Point) -> Lake {
  (shore_x, shore_y) = meters(shore)
  bearing = (land.peak_y - shore_y).atan2(land.peak_x - shore_x)
  to_middle = lake_radius + F64(spacing_m)
  (x, y) = (shore_x + to_middle * bearing.cos(), shore_y + to_middle * bearing.sin())
  level = (land.body(x, y) * 2.0 + land.body(shore_x, shore_y)) / 3.0
  Lake { x, y, level, wobble_at_shore: land.noise(:shoreline, shore_x, shore_y) }
}

fn Lake.distance(self, land: Land, x: F64, y: F64) -> F64 {
  round = (x - @x).hypot(y - @y) / lake_radius
  wobble = land.noise(:shoreline, x, y) - @wobble_at_shore
  round * (1.0 + 0.22 * wobble * (1.0 - ease(round, 1.3, 2.6)))
}
