// Finds room on the map for each leg's number and arrow. These and the markers keep their size
// while the map shrinks, so the work here is in pixels, for several sizes of map at once.
import ../rules/contours { Spot, cell_size }
import ../rules/grid { Grid, Point }
import ../rules/legs { Leg, steps_of }
import ./captions { Side }
import ./patches { Extent, Patch, position_of, square }

// The sizes follow views/markers.css, with some to spare for other fonts.
pub table Screen | handle: F64 | letter_width: F64 | bare_caption_height: F64 {
  phone          | 12.0        | 7.0               | 18.0
  wide           | 14.0        | 8.0               | 34.0
}

const note_width = 76.0
const note_height = 13.5

// How far a number's arrow reaches from its middle, with its outline and a little air.
const reach = 18.0

// A number is on its trail if there's room, and otherwise on a stem that's this long.
const stems = [0.0, 18.0, 34.0, 52.0, 72.0]

// A stem may leave the trail at any of these angles, in degrees.
const angles = [90.0, -90.0, 45.0, -45.0, 135.0, -135.0, 0.0, 180.0]

// Pixels between survey points, on the smaller maps that such a screen shows.
fn Screen.scales(self) -> List<F64> {
  if self is :phone { [1.95, 2.4] } else { [3.2, 4.4, 5.4] }
}

// `notes` counts the lines such as "skipped" in its caption.
pub data Marker { place: Point, side: Side, name: Text, notes: Int }

// X and y are a place on the trail, in survey points, and the heading is the trail's there.
pub data Number { x: F64, y: F64, heading: F64, stem_x: F64 = 0.0, stem_y: F64 = 0.0 }

// What's taken on a map of one size.
type Layout { scale: F64, taken: List<Patch> }

// Each leg's number, by the leg's position. A leg that has no steps gets none.
pub fn arrange(legs: [Leg], markers: [Marker], screen: Screen) -> Map<Size, Number> {
  var layouts = layouts_of(markers, screen)

  // The shortest legs have the least choice, so they go first.
  var numbers = Map<Size, Number>()
  for position in List<Size>.filled_by(legs.size, i => i).sorted_by(i => legs[i].hundredths) {
    number = clearest(candidates(legs, position), layouts) else continue
    numbers[position] = number
    make_room(edit layouts, number)
  }

  numbers
}

fn layouts_of(markers: [Marker], screen: Screen) -> List<Layout> {
  screen.scales().map(scale => Layout {
    scale,
    taken: markers.flat_map(marker => marker.patches(screen, scale)),
  })
}

fn make_room(edit layouts: List<Layout>, number: Number) {
  for edit layout in layouts {
    layout.taken.push(square(number.middle(layout.scale), reach))
  }
}

// The parts of the sheet that are under a marker or a number.
pub type Clutter { layouts: List<Layout> }

pub fn Clutter.new(markers: [Marker], numbers: [Number], screen: Screen) -> Clutter {
  var layouts = layouts_of(markers, screen)
  for number in numbers { make_room(edit layouts, number) }
  Clutter { layouts }
}

// Whether it hides any of the square that reaches so many decimeters from a spot.
pub fn Clutter.hides(self, spot: Spot, decimeters: Int) -> Bool {
  @layouts.any(layout => {
    pixels = layout.scale / F64(cell_size)
    patch = square((F64(spot.x) * pixels, F64(spot.y) * pixels), F64(decimeters) * pixels)
    layout.taken.any(other => patch.shared_area(other) > 0.0)
  })
}

// The first that's clear, on the shortest stem that any is. Failing that, the one that hides least.
fn clearest(choices: [Number], layouts: [Layout]) -> Number? {
  var best: Number? = none, least = F64.infinity()
  for stem in stems {
    for choice in choices {
      for angle in if stem == 0.0 { angles[..1] } else { angles[..] } {
        number = choice.on_stem(stem, angle)
        overlap = layouts.sum(layout => layout.overlap(number))
        if overlap == 0.0 { return number }
        if overlap < least { (best, least) = (number, overlap) }
      }
    }
  }

  best
}

// The middle of each step. The best come first: those that can't be taken for another leg's, where
// the trail runs straight, and about halfway.
fn candidates(legs: [Leg], position: Size) -> List<Number> {
  is_shared = near_others(legs, position)
  steps = steps_of(legs[position].trail)
  best_first = List<Size>.filled_by(steps.size, i => i).sorted_by(i => {
    sharing = if is_shared.at(steps[i].0) or is_shared.at(steps[i].1) { 100 } else { 0 }
    sharing
      + 2 * percent_wasted(steps[max(i - 2, 0)..min(i + 3, steps.size)])
      + (100 * i / steps.size - 50).abs()
  })

  best_first.map(i => {
    (from, to) = steps[i]
    Number {
      x: F64(from.x + to.x) / 2.0,
      y: F64(from.y + to.y) / 2.0,
      heading: F64(to.y - from.y).atan2(F64(to.x - from.x)),
    }
  })
}

// How much of these steps' length a straight line would save.
fn percent_wasted(steps: [(Point, Point)]) -> Int {
  straight = grid.distance_cm(steps[0].0, steps[steps.size - 1].1)
  100 - 100 * straight / steps.sum(((from, to)) => grid.distance_cm(from, to))
}

fn near_others(legs: [Leg], position: Size) -> Grid<Bool> {
  var is_near = Grid(_ => false)
  for other, leg in legs {
    if other == position { continue }
    for point in leg.trail {
      for dy in -2..=2 {
        for dx in -2..=2 { is_near.set(point.moved(dx, dy) else continue, true) }
      }
    }
  }

  is_near
}

pub fn Number.turned_round(self) -> Number {
  Number { ..self, heading: @heading + F64(180).to_radians() }
}

fn Number.on_stem(self, length: F64, angle: F64) -> Number {
  bearing = @heading + angle.to_radians()
  Number { ..self, stem_x: length * bearing.cos(), stem_y: length * bearing.sin() }
}

fn Number.middle(self, scale: F64) -> (F64, F64) { (@x * scale + @stem_x, @y * scale + @stem_y) }

// How many square pixels of a number would be over something else, or off the map.
fn Layout.overlap(self, number: Number) -> F64 {
  patch = square(number.middle(@scale), reach)
  patch.overhang(@scale) * patch.width + @taken.sum(other => patch.shared_area(other))
}

// Its handle and its caption.
fn Marker.patches(self, screen: Screen, scale: F64) -> List<Patch> {
  width = max(
    10.0 + screen.letter_width * F64(max(@name.size, 6)),
    if @notes > 0 { note_width } else { 0.0 },
  )
  height = screen.bare_caption_height + note_height * F64(@notes)
  [
    square(position_of(@place, scale), screen.handle),
    @side.patch(@place, Extent { width, height }, scale),
  ]
}
