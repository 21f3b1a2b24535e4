// A caption has three sizes. They give different answers, so one can't stand in for another.
//
// - Its rough size ranks its marker's sides, in `captions.rank`. That's in survey points, since the
//   survey knows nothing of the window.
// - Its measured size chooses among those sides, in `captions.arrange`. That's in pixels, as the
//   browser draws it.
// - Its estimated size keeps the legs' numbers and the contours' labels off it, in `Clutter`.
//   That's in pixels too, from a count of its letters and lines.
import ../rules/grid { Point }
import ../rules/stops { Stop }
import ./markers { Marker, Screen, Side }
import ./patches { Extent }

// The rough size.

const half_width = 8
const half_height = 3
const half_marker = 2

// From a marker to the middle of its caption, on a map of ordinary size.
table to_middle(side: Side) -> (Int, Int) {
  :right => (11, 0)
  :left  => (-11, 0)
  :above => (0, -7)
  :below => (0, 7)
}

// The points that a caption covers, with none for each that's off the map.
pub fn rough_cover(place: Point, side: Side) -> List<Point?> {
  points_round(place, to_middle(side), half_width, half_height)
}

// The same, for the marker itself.
pub fn rough_marker_cover(place: Point) -> List<Point?> {
  points_round(place, (0, 0), half_marker, half_marker)
}

fn points_round(place: Point, offset: (Int, Int), across: Int, down: Int) -> List<Point?> {
  (dx, dy) = offset
  var points = List<Point?>()
  for y in dy - down..=dy + down {
    for x in dx - across..=dx + across { points.push(place.moved(x, y)) }
  }

  points
}

// To the far end of a caption, on the smallest phone. The word "skipped" makes it a line taller.
const far_across = 52
const far_down = 25
const skipped_line = 7

// Whether a caption is all on the map, on any screen.
pub fn roughly_fits(place: Point, side: Side, is_skipped: Bool) -> Bool {
  down = far_down + if is_skipped { skipped_line } else { 0 }
  far_end = match side {
    :right => place.moved(far_across, 0)
    :left => place.moved(-far_across, 0)
    :above => place.moved(0, -down)
    :below => place.moved(0, down)
  }

  far_end is not none
}

// The measured size.

// The page reports these once it has drawn the captions. Until then, a caption takes no room.
pub fn measured(marker: Marker, measures: Map<Stop, Extent>) -> Extent {
  measures.get(marker.stop) else Extent { width: 0.0, height: 0.0 }
}

// The estimated size. It follows views/markers.css, with some to spare for other fonts.

// A letter's width, and the height of a caption that has no notes.
table lettering(screen: Screen) -> (F64, F64) {
  :phone => (7.0, 18.0)
  :wide  => (8.0, 34.0)
}

const padding = 10.0
const fewest_letters = 6
const note_width = 76.0
const note_height = 13.5

pub fn estimated(marker: Marker, screen: Screen) -> Extent {
  (letter_width, bare_height) = lettering(screen)
  name_width = padding + letter_width * F64(max(marker.name.size, fewest_letters))
  Extent {
    width: if marker.notes.is_empty() { name_width } else { max(name_width, note_width) },
    height: bare_height + note_height * F64(marker.notes.size),
  }
}
