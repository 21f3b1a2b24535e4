import ./grid { Grid, Point }

// Centimeters above the sea. Heights are whole numbers, so that the rules about them are exact.
pub type Height = Int where 0 <= it <= 350_000

pub table Ground | is_passable: Bool {
  firm           | true
  scree          | true
  cliff          | false
  water          | false
}

// A point's ground covers the square that reaches halfway to each of its neighbors.
pub data Terrain { heights: Grid<Height>, ground: Grid<Ground> }

pub fn Terrain.rise(self, from: Point, to: Point) -> Int { @heights.at(to) - @heights.at(from) }

pub fn Terrain.can_stand_at(self, point: Point) -> Bool { @ground.at(point).is_passable }

pub fn Terrain.summit(self) -> Point {
  claim every point: Point { @heights.at(point) <= @heights.at(result) }

  grid.all_points().max_by(point => @heights.at(point)) else panic("the grid has points")
}
