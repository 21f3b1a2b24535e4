// The plate in the map's northwest corner, which holds the scale. These sizes are in decimeters.
import ../rules/units { Units }

// The bar's length, and what it says.
pub table bar(units: Units) -> (F64, Str) {
  :kilometers => (5_000.0, "500 m")
  :miles      => (4_023.36, "0.25 mi")
}

// How far the plate is from the map's edges.
pub const inset = 500.0
pub const height = 1_500.0

// Beside the bar, it has room for the north arrow and the bar's words.
pub fn width(units: Units) -> F64 { bar(units).0 + 2_500.0 }

// In either units, the contours' labels keep off the wider plate.
pub const right = inset + max(width(:kilometers), width(:miles))
pub const bottom = inset + height
