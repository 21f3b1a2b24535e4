// Measures the trail from one stop to the next.
import ./grid { Point, distance_cm }
import ./stops { Stop }
import ./terrain { Terrain }
import ./units { Units }

// A leg's figures are rounded once, here. Every total is a sum of the rounded figures, so what's
// printed always adds up. The distance is in hundredths of a kilometer or of a mile, and the ascent
// and descent are in meters or feet.
pub data Leg {
  from: Stop,
  to: Stop,
  trail: List<Point>,
  hundredths: Size,
  ascent: Int,
  descent: Int,
  minutes: Int,
  minutes_back: Int,
  switchbacks: Int,
  steepest_percent: F64,
}

spec fn length_cm(trail: [Point]) -> Int {
  last = trail.size - 1
  if last < 1 {
    0
  } else {
    length_cm(trail[..last]) + distance_cm(trail[last - 1], trail[last])
  }
}

// Its distance is the length of its trail, to the nearest hundredth.
pub spec fn Leg.is_measured(self, units: Units) -> Bool {
  units.is_nearest_distance(@hundredths, length_cm(@trail))
}

// Its times follow from the land and the trail, and nothing else.
pub spec fn Leg.is_timed(self, terrain: Terrain) -> Bool {
  (@minutes, @minutes_back) == times(terrain, @trail)
}

pub fn Leg.new(
  terrain: Terrain,
  units: Units,
  from: Stop,
  to: Stop,
  take trail: List<Point>,
) -> Leg {
  claim result.from == from and result.to == to and result.trail == trail
  claim result.is_measured(units) and result.is_timed(terrain)

  steps = steps_of(trail)
  prove every n in 0..trail.size {
    steps[..n].sum(((a, b)) => distance_cm(a, b)) == length_cm(trail[..n + 1])
  }

  (minutes, minutes_back) = times(terrain, trail)
  Leg {
    from,
    to,
    hundredths: units.hundredths(steps.sum(((a, b)) => distance_cm(a, b))),
    ascent: units.whole_height(steps.sum(((a, b)) => max(terrain.rise(a, b), 0))),
    descent: units.whole_height(steps.sum(((a, b)) => max(terrain.rise(b, a), 0))),
    minutes,
    minutes_back,
    switchbacks: count_switchbacks(trail),
    steepest_percent: steps.map(((a, b)) => step_percent(terrain, a, b).abs()).max() else 0.0,
    trail,
  }
}

pub spec fn Leg.retraces(self, other: Leg) -> Bool {
  @from == other.to
    and @to == other.from
    and @trail == other.trail.reversed()
    and @hundredths == other.hundredths
    and @minutes == other.minutes_back
}

pub proof fn is_as_long_backward(trail: [Point]) {
  claim length_cm(trail.reversed()) == length_cm(trail)

  if trail.size > 1 {
    is_as_long_backward(trail[1..])
    can_be_measured_from_the_start(trail)
    prove distance_cm(trail[0], trail[1]) == distance_cm(trail[1], trail[0])
  }
}

proof fn can_be_measured_from_the_start(trail: [Point]) {
  require trail.size > 1
  claim length_cm(trail) == distance_cm(trail[0], trail[1]) + length_cm(trail[1..])
}

pub fn Leg.reversed(self) -> Leg {
  claim result.retraces(self)

  Leg {
    ..self,
    from: @to,
    to: @from,
    trail: @trail.reversed(),
    ascent: @descent,
    descent: @ascent,
    minutes: @minutes_back,
    minutes_back: @minutes,
  }
}

pub fn steps_of(trail: [Point]) -> List<(Point, Point)> {
  List.filled_by(max(trail.size - 1, 0), i => (trail[i], trail[i + 1]))
}

// A step's grade, which is negative downhill.
pub fn step_percent(terrain: Terrain, from: Point, to: Point) -> F64 {
  100.0 * F64(terrain.rise(from, to)) / F64(distance_cm(from, to))
}

// This is Naismith's rule at an easy pace: 15 minutes for a kilometer, 10 more for each 100 m up,
// and 3 for each 100 m down. A step that starts or ends on scree takes half as long again.
pub fn step_minutes(terrain: Terrain, from: Point, to: Point) -> F64 {
  kilometers = F64(distance_cm(from, to)) / 100_000.0
  hundreds_up = F64(terrain.rise(from, to)) / 10_000.0
  minutes = 15.0 * kilometers
    + if hundreds_up > 0.0 { 10.0 * hundreds_up } else { -3.0 * hundreds_up }
  is_loose = terrain.ground.at(from) is :scree or terrain.ground.at(to) is :scree
  if is_loose { 1.5 * minutes } else { minutes }
}

// The minutes that a trail takes, there and back.
fn times(terrain: Terrain, trail: [Point]) -> (Int, Int) {
  steps = steps_of(trail)
  (
    posted_minutes(steps.sum(((a, b)) => step_minutes(terrain, a, b))),
    posted_minutes(steps.sum(((a, b)) => step_minutes(terrain, b, a))),
  )
}

// Signs give times in fives, and err on the long side. The first rounding only removes float noise.
fn posted_minutes(minutes: F64) -> Int { minutes.round_to(6).ceil().to_int_clamped().round_up(5) }

// A switchback is a turn that's sharper than a right angle.
fn count_switchbacks(trail: [Point]) -> Int {
  var count = 0
  for i in 2..trail.size {
    (a, b, c) = (trail[i - 2], trail[i - 1], trail[i])
    if (b.x - a.x) * (c.x - b.x) + (b.y - a.y) * (c.y - b.y) < 0 { count += 1 }
  }

  count
}
