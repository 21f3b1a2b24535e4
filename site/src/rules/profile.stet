// The walk, unrolled into a line.
import ./grid { distance_cm }
import ./legs { Leg, step_minutes, step_percent, steps_of }
import ./stops { Stop }
import ./terrain { Terrain }
import ./units { Units }

// A moment of the walk. X and y count survey points, `height` is in meters or feet, `walked` is in
// thousandths of a kilometer or of a mile, and `percent` is the grade of the step that led here.
pub data Position {
  x: F64,
  y: F64,
  height: F64,
  walked: F64 = 0.0,
  minutes: F64 = 0.0,
  percent: F64 = 0.0,
}

pub data Profile { positions: List<Position>, stops: List<(Stop, Position)> }
  where positions.size > 0

// Returns none if there's no distance to walk.
pub fn unroll(terrain: Terrain, units: Units, legs: [Leg]) -> Profile? {
  if legs.all(leg => leg.hundredths == 0) { return none }

  start = standing_at(terrain, units, legs[0].trail[0])
  var profile = Profile { positions: [start], stops: [(legs[0].from, start)] }
  for leg in legs {
    profile.positions.append(along(terrain, units, leg, profile.end()))
    profile.stops.push((leg.to, profile.end()))
  }

  profile
}

fn standing_at(terrain: Terrain, units: Units, point: grid.Point) -> Position {
  Position {
    x: F64(point.x),
    y: F64(point.y),
    height: units.unrounded_height(terrain.heights.at(point)),
  }
}

// The steps share out the leg's rounded figures, so the profile agrees with the signposts.
fn along(terrain: Terrain, units: Units, leg: Leg, start: Position) -> List<Position> {
  steps = steps_of(leg.trail)
  all_cm = steps.sum(((from, to)) => distance_cm(from, to))
  all_minutes = steps.sum(((from, to)) => step_minutes(terrain, from, to))
  var positions = List<Position>(), cm = 0, minutes = 0.0
  for (from, to) in steps {
    cm += distance_cm(from, to)
    minutes += step_minutes(terrain, from, to)
    positions.push(Position {
      ..standing_at(terrain, units, to),
      walked: start.walked + F64(10 * leg.hundredths) * (F64(cm) / F64(all_cm)),
      minutes: start.minutes + F64(leg.minutes) * (minutes / all_minutes),
      percent: step_percent(terrain, from, to),
    })
  }

  positions
}

pub fn Profile.end(self) -> Position { @positions[@positions.size - 1] }

// Where the hiker is once she has walked so far.
pub fn Profile.after(self, walked: F64) -> Position {
  next = @positions.partition_point(position => position.walked < walked)
  if next == 0 { return @positions[0] }
  if next == @positions.size { return @end() }

  (behind, ahead) = (@positions[next - 1], @positions[next])
  share = (walked - behind.walked) / (ahead.walked - behind.walked)
  Position {
    x: mix(behind.x, ahead.x, share),
    y: mix(behind.y, ahead.y, share),
    height: mix(behind.height, ahead.height, share),
    walked,
    minutes: mix(behind.minutes, ahead.minutes, share),
    percent: ahead.percent,
  }
}

fn mix(from: F64, to: F64, share: F64) -> F64 { from + (to - from) * share }
