// The printed map, before any trail is drawn on it. Each Text is an SVG path.
import ../layout/contour_labels { Labels }
import ../rules/mountain { Seed }
import ../rules/terrain { Terrain }
import ../rules/units { Units }
import ./contour_lines { Contour, Contours }
import ./cover
import ./paths
import ./relief
import ./streams

pub data Sheet {
  tints: List<Text>,
  shadows: List<Text>,
  woods: Text,
  contours: List<Contour>,
  labels: Labels,
  stones: Text,
  cliffs: Text,
  hachures: Text,
  brooks: Text,
  water: Text,
}

pub fn Sheet.new(terrain: Terrain, seed: Seed, units: Units) -> Sheet {
  claim contour_lines.are_all_contours(terrain.heights, units, result.contours)

  traced = Contours(terrain.heights, units)
  Sheet {
    tints: relief.tints(terrain.heights),
    shadows: relief.shadows(terrain.heights),
    woods: cover.woods(terrain.heights, seed),
    labels: Labels(traced, units),
    contours: traced.lines,
    stones: cover.stones(terrain),
    cliffs: paths.outline(point => terrain.ground.at(point) is :cliff),
    hachures: cover.hachures(terrain),
    brooks: streams.brooks(terrain.heights),
    water: paths.outline(point => terrain.ground.at(point) is :water),
  }
}
