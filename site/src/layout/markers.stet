// What stands on the map for each stop: a marker, with a caption on one of its sides.
import ../rules/grid { Point }
import ../rules/stops { Stop }
import ./captions { Side }

// Its caption has the name, and a line for each note. The sides that it could take are best first.
pub data Marker { key stop: Stop, place: Point, name: Text, notes: List<Text>, sides: List<Side> }

// `handle` is the radius of a marker's circle. The sizes follow views/markers.css, with some to
// spare for other fonts.
pub table Screen | handle: F64 | letter_width: F64 | bare_caption_height: F64 {
  phone          | 12.0        | 7.0               | 18.0
  wide           | 14.0        | 8.0               | 34.0
}
