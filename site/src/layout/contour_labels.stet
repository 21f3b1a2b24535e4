// Finds room for the heights that are written on the index contours. The survey spreads them out,
// and the page then leaves out those that something would hide.
import ../drawing/contour_lines { Contours, is_index }
import ../drawing/paths { map_height, map_width }
import ../drawing/scale_plate
import ../rules/contours { Spot }
import ../rules/units { Units }

// Its height is in meters or feet.
pub data Label { height: Int, spot: Spot, degrees: F64 }

// `choices` has every label that could be written, and `spread` has a few that are well apart.
pub data Labels { choices: List<Label>, spread: List<Label> }

// Labels keep this far from one another, and from the map's edge.
const label_gap = 4_200
const label_margin = 900

// How far a label reaches from its middle, at any angle.
pub const label_reach = 550

pub fn Labels.new(traced: Contours, units: Units) -> Labels {
  var choices = List<Label>()
  for height, rings in traced.rings {
    if is_index(units, height) {
      for ring in rings { add_choices(edit choices, height, ring) }
    }
  }

  var spread = List<Label>()
  for choice in choices {
    if choice.is_apart(spread, label_gap) { spread.push(choice) }
  }

  Labels { choices, spread }
}

// The labels that nothing hides. A height that has none gets one wherever there's room.
pub fn Labels.in_the_clear(self, is_hidden: fn(Spot) -> Bool) -> List<Label> {
  var clear = @spread.filter(label => not (label.is_on_plate() or is_hidden(label.spot)))
  for choice in @choices {
    if clear.all(label => label.height != choice.height)
        and choice.is_apart(clear, 3 * label_reach)
        and not (choice.is_on_plate() or is_hidden(choice.spot)) {
      clear.push(choice)
    }
  }

  clear
}

fn Label.is_apart(self, others: [Label], distance: Int) -> Bool {
  others.all(other => gap(other.spot, @spot) > F64(distance))
}

fn Label.is_on_plate(self) -> Bool {
  F64(@spot.x - label_reach) < scale_plate.right and F64(@spot.y - label_reach) < scale_plate.bottom
}

fn add_choices(edit choices: List<Label>, height: Int, ring: [Spot]) {
  for i in 4..ring.size - 4 {
    (before, spot, after) = (ring[i - 4], ring[i], ring[i + 4])
    is_straight = gap(before, after) > 0.99 * (gap(before, spot) + gap(spot, after))
    if is_straight and is_well_inside(spot) {
      choices.push(Label { height, spot, degrees: upright_angle(before, after) })
    }
  }
}

fn gap(a: Spot, b: Spot) -> F64 { F64(b.x - a.x).hypot(F64(b.y - a.y)) }

fn is_well_inside(spot: Spot) -> Bool {
  label_margin < spot.x < map_width - label_margin
    and label_margin < spot.y < map_height - label_margin
}

// A line's angle, turned if need be so that text along it isn't upside down.
fn upright_angle(from: Spot, to: Spot) -> F64 {
  degrees = F64(to.y - from.y).atan2(F64(to.x - from.x)).to_degrees()
  ((degrees + 90.0).floor_mod(180.0) - 90.0).round()
}
