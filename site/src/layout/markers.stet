// What stands on the map for each stop: a marker, with a caption on one of its sides. The sizes
// here are in pixels, and follow views/markers.css.
import ../rules/grid { Point }
import ../rules/stops { Stop }
import ./patches { Extent, Patch }
import ./scaling { map_size, position_of }

pub type Side = right | left | above | below

// Its caption has the name, and a line for each note. The sides that it could take are best first.
pub data Marker { key stop: Stop, place: Point, name: Text, notes: List<Text>, sides: List<Side> }

pub table Screen | marker_radius: F64 {
  phone          | 12.0
  wide           | 14.0
}

// How far the summit's triangle reaches from its place.
pub const peak_reach = 9.0

// How far a caption's near edge is from the middle of its marker.
const gap_across = 17.0
const gap_down = 16.0

// Where a caption of this size stands. It slides along its side to stay on the map.
pub fn Marker.caption_patch(self, side: Side, extent: Extent, scale: F64) -> Patch {
  (x, y) = position_of(@place, scale)
  (width, height) = (extent.width, extent.height)
  (map_width, map_height) = map_size(scale)
  centered_left = max(min(x - width / 2.0, map_width - width), 0.0)
  centered_top = max(min(y - height / 2.0, map_height - height), 0.0)
  (left, top) = match side {
    :right => (x + gap_across, centered_top)
    :left => (x - gap_across - width, centered_top)
    :above => (centered_left, y - gap_down - height)
    :below => (centered_left, y + gap_down)
  }

  Patch { left, top, width, height }
}
