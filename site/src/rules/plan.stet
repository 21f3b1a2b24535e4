// Everything that the hiker chooses. All that the page shows follows from this.
import ./effort { Dislike }
import ./grid { Point }
import ./itinerary { Ending }
import ./mountain { Shape }
import ./route { Route }
import ./steps { Grade }
import ./stops { Stop }
import ./units { Units }

pub data Plan {
  shape: Shape = Shape { seed: 3, height: 5, ridges: 6, cliffs: 5, scree: 4 },
  grade: Grade = 16,
  dislike: Dislike = 3,
  route: Route = Route {},
  ending: Ending = :one_way,
  trailhead: Point = Point { x: 22, y: 96 },
  lake: Point = Point { x: 52, y: 62 },
  hut: Point = Point { x: 98, y: 62 },
  units: Units = :kilometers,
}

// Returns none for the summit, whose place is the mountain's choice.
pub fn Plan.place_of(self, stop: Stop) -> Point? {
  match stop {
    :trailhead => @trailhead
    :lake => @lake
    :hut => @hut
    :summit => none
  }
}

pub fn Plan.with_stop(self, stop: Stop, place: Point) -> Plan {
  match stop {
    :trailhead => Plan { ..self, trailhead: place }
    :lake => Plan { ..self, lake: place }
    :hut => Plan { ..self, hut: place }
    :summit => self
  }
}
