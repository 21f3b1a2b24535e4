// Rectangles on the map, in pixels. Markers, captions and numbers keep their size while the map
// shrinks, so room for them is found at a `scale`, which is the pixels between survey points.
import ./scaling { map_size }

pub data Extent { width: F64, height: F64 }
pub data Patch { left: F64, top: F64, width: F64, height: F64 }

pub fn square(middle: (F64, F64), half: F64) -> Patch {
  Patch { left: middle.0 - half, top: middle.1 - half, width: 2.0 * half, height: 2.0 * half }
}

pub fn Patch.shared_area(self, other: Patch) -> F64 {
  across = min(@left + @width, other.left + other.width) - max(@left, other.left)
  down = min(@top + @height, other.top + other.height) - max(@top, other.top)
  max(across, 0.0) * max(down, 0.0)
}

// How far it sticks out past the map's edge, if it does.
pub fn Patch.overhang(self, scale: F64) -> F64 {
  (width, height) = map_size(scale)
  max(max(max(-@left, @left + @width - width), max(-@top, @top + @height - height)), 0.0)
}
