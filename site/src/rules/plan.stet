// Everything that the hiker chooses. All that the page shows follows from this.
import ./effort { Dislike }
import ./grid { Point }
import ./mountain { Shape }
import ./steps { Grade }

pub data Plan {
  shape: Shape = Shape { seed: 1, height: 5, ridges: 5, cliffs: 4, scree: 4 },
  grade: Grade = 16,
  dislike: Dislike = 3,
  trailhead: Point = Point { x: 22, y: 96 },
  lake: Point = Point { x: 52, y: 62 },
  hut: Point = Point { x: 98, y: 62 },
}
