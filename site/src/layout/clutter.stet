// The parts of the map that are taken by a marker, a caption or a leg's number. It's kept for
// several sizes of map at once, so that what's put in the clear stays there as the map is resized.
import ../rules/contours { Spot, cell_size }
import ../rules/stops { Stop }
import ./caption_sizes { estimated }
import ./markers { Marker, Screen, Side }
import ./patches { Patch, square }
import ./scaling { position_of }

pub type Clutter { maps: List<SizedMap> }
type SizedMap { scale: F64, taken: List<Patch> }

// Pixels between survey points, on the smaller maps that such a screen shows.
fn scales(screen: Screen) -> List<F64> {
  if screen is :phone { [1.95, 2.4] } else { [3.2, 4.4, 5.4] }
}

// It begins with the markers' circles, and their captions on these sides.
pub fn Clutter.new(markers: [Marker], sides: Map<Stop, Side>, screen: Screen) -> Clutter {
  var clutter = Clutter { maps: scales(screen).map(scale => SizedMap { scale, taken: [] }) }
  for marker in markers {
    extent = estimated(marker, screen)
    clutter.add(scale => square(position_of(marker.place, scale), screen.marker_radius))
    clutter.add(scale => marker.caption_patch(sides[marker.stop], extent, scale))
  }

  clutter
}

// `patch_at` says where the thing is on a map of any scale.
pub fn Clutter.add(edit self, patch_at: fn(F64) -> Patch) {
  for edit map in @maps { map.taken.push(patch_at(map.scale)) }
}

// How many square pixels of a thing would be over something else, or off the map.
pub fn Clutter.overlap(self, patch_at: fn(F64) -> Patch) -> F64 {
  @maps.sum(map => {
    patch = patch_at(map.scale)
    patch.overhang(map.scale) * patch.width + map.taken.sum(other => patch.shared_area(other))
  })
}

// Whether it hides any of the square that reaches so many decimeters from a spot.
pub fn Clutter.hides(self, spot: Spot, decimeters: Int) -> Bool {
  @maps.any(map => {
    pixels = map.scale / F64(cell_size)
    patch = square((F64(spot.x) * pixels, F64(spot.y) * pixels), F64(decimeters) * pixels)
    map.taken.any(other => patch.shared_area(other) > 0.0)
  })
}
