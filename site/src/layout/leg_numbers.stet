// Finds room on the map for each leg's number and arrow.
import ../rules/grid { Grid, Point }
import ../rules/legs { Leg, steps_of }
import ./clutter { Clutter }
import ./patches { Patch, square }

// How far a number's arrow reaches from its middle, with its outline and a little air.
const reach = 18.0

// A number is on its trail if there's room, and otherwise on a stem that's this long.
const stems = [0.0, 18.0, 34.0, 52.0, 72.0]

// A stem may leave the trail at any of these angles, in degrees.
const angles = [90.0, -90.0, 45.0, -45.0, 135.0, -135.0, 0.0, 180.0]

// X and y are a place on the trail, in survey points, and the heading is the trail's there.
pub data Number { x: F64, y: F64, heading: F64, stem_x: F64 = 0.0, stem_y: F64 = 0.0 }

// Each leg's number, by the leg's position. A leg that has no steps gets none. The numbers join the
// clutter.
pub fn arrange(legs: [Leg], edit clutter: Clutter) -> Map<Size, Number> {
  // The shortest legs have the least choice, so they go first.
  var numbers = Map<Size, Number>()
  for position in List<Size>.filled_by(legs.size, i => i).sorted_by(i => legs[i].hundredths) {
    number = clearest(candidates(legs, position), clutter) else continue
    numbers[position] = number
    clutter.add(scale => number.patch(scale))
  }

  numbers
}

// The first that's clear, on the shortest stem that any is. Failing that, the one that hides least.
fn clearest(choices: [Number], clutter: Clutter) -> Number? {
  var best: Number? = none, least = F64.infinity()
  for stem in stems {
    for choice in choices {
      for angle in if stem == 0.0 { angles[..1] } else { angles[..] } {
        number = choice.on_stem(stem, angle)
        overlap = clutter.overlap(scale => number.patch(scale))
        if overlap == 0.0 { return number }
        if overlap < least { (best, least) = (number, overlap) }
      }
    }
  }

  best
}

// The middle of each step. The best come first: those that can't be taken for another leg's, where
// the trail runs straight, and about halfway.
fn candidates(legs: [Leg], position: Size) -> List<Number> {
  is_shared = near_others(legs, position)
  steps = steps_of(legs[position].trail)
  best_first = List<Size>.filled_by(steps.size, i => i).sorted_by(i => {
    sharing = if is_shared.at(steps[i].0) or is_shared.at(steps[i].1) { 100 } else { 0 }
    sharing
      + 2 * percent_wasted(steps[max(i - 2, 0)..min(i + 3, steps.size)])
      + (100 * i / steps.size - 50).abs()
  })

  best_first.map(i => {
    (from, to) = steps[i]
    Number {
      x: F64(from.x + to.x) / 2.0,
      y: F64(from.y + to.y) / 2.0,
      heading: F64(to.y - from.y).atan2(F64(to.x - from.x)),
    }
  })
}

// How much of these steps' length a straight line would save.
fn percent_wasted(steps: [(Point, Point)]) -> Int {
  straight = grid.distance_cm(steps[0].0, steps[steps.size - 1].1)
  100 - 100 * straight / steps.sum(((from, to)) => grid.distance_cm(from, to))
}

fn near_others(legs: [Leg], position: Size) -> Grid<Bool> {
  var is_near = Grid(_ => false)
  for other, leg in legs {
    if other == position { continue }
    for point in leg.trail {
      for dy in -2..=2 {
        for dx in -2..=2 { is_near.set(point.moved(dx, dy) else continue, true) }
      }
    }
  }

  is_near
}

pub fn Number.turned_round(self) -> Number {
  Number { ..self, heading: @heading + F64(180).to_radians() }
}

fn Number.on_stem(self, length: F64, angle: F64) -> Number {
  bearing = @heading + angle.to_radians()
  Number { ..self, stem_x: length * bearing.cos(), stem_y: length * bearing.sin() }
}

fn Number.patch(self, scale: F64) -> Patch {
  square((@x * scale + @stem_x, @y * scale + @stem_y), reach)
}
