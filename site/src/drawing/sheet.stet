// The printed map, before any trail is drawn on it. Each Text is an SVG path.
import ../rules/terrain { Terrain }
import ./contour_lines { Contours }
import ./paths

pub data Sheet { contours: Contours, cliffs: Text, scree: Text, water: Text }

pub fn Sheet.new(terrain: Terrain) -> Sheet {
  Sheet {
    contours: Contours(terrain.heights),
    cliffs: paths.outline(point => terrain.ground.at(point) is :cliff),
    scree: paths.outline(point => terrain.ground.at(point) is :scree),
    water: paths.outline(point => terrain.ground.at(point) is :water),
  }
}
