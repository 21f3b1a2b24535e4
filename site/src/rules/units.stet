// The land and the trails are always in centimeters. These are what the hiker reads them in.

// The sizes are those of a kilometer or a mile in millimeters, and of a meter or a foot in microns.
pub table Units | distance_mm: Int | height_microns: Int | distance_mark: Str | height_mark: Str {
  kilometers    | 1_000_000        | 1_000_000           | "km"               | "m"
  miles         | 1_609_344        | 304_800             | "mi"               | "ft"
}

// A distance, in hundredths of a kilometer or of a mile.
pub fn Units.hundredths(self, centimeters: Size) -> Size {
  claim @is_nearest_distance(result, centimeters)

  rounded(1_000 * centimeters, @distance_mm)
}

// It's off by half of 10 m at most, or by half of 16.09344 m.
pub spec fn Units.is_nearest_distance(self, hundredths: Int, centimeters: Int) -> Bool {
  match self {
    :kilometers => -500 < 1_000 * hundredths - centimeters <= 500
    :miles => -804_672 < 1_609_344 * hundredths - 1_000 * centimeters <= 804_672
  }
}

// A height, a climb or a descent, to the nearest meter or foot.
pub fn Units.whole_height(self, centimeters: Size) -> Int {
  claim match self {
    :kilometers => -50 < 100 * result - centimeters <= 50
    :miles => -1_524 < 3_048 * result - 100 * centimeters <= 1_524
  }

  rounded(10_000 * centimeters, @height_microns)
}

pub fn Units.unrounded_height(self, centimeters: Size) -> F64 {
  F64(10_000 * centimeters) / F64(@height_microns)
}

fn rounded(amount: Int, unit: Int) -> Int { (amount + unit / 2) / unit }

expect [0, 804, 805, 16_093_440].map(cm => Units.miles.hundredths(cm)) == [0, 0, 1, 10_000]
expect [0, 15, 16, 381, 304_800].map(cm => Units.miles.whole_height(cm)) == [0, 0, 1, 13, 10_000]
