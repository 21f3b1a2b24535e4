// Simple terrains for the rules' tests, whose answers can be worked out by hand.
import ./grid { Grid, Point }
import ./terrain { Ground, Height, Terrain }

pub fn at(x: Int, y: Int) -> Point { Point { x, y } }

// Firm ground that rises eastward from 1,000 m.
pub fn ramp(percent: Int) -> Terrain {
  Terrain {
    heights: Grid<Height>(point => 100_000 + point.x * 20 * percent),
    ground: Grid(_ => Ground.firm),
  }
}

pub fn plain() -> Terrain { ramp(0) }

// A plain that's divided by a cliff from its north edge to its south edge.
pub fn walled_at(x: Int) -> Terrain {
  Terrain { ..plain(), ground: Grid<Ground>(point => if point.x == x { :cliff } else { :firm }) }
}
