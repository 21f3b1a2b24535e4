// How figures are written.
import ./rules/terrain { Height }

pub fn meters(amount: Int) -> Text { "{amount.with_commas()} m" }

pub fn altitude(height: Height) -> Text { meters((height + 50) / 100) }

// This is exact, so printed distances add up as the numbers behind them do.
pub fn kilometers(decameters: Int) -> Text {
  "{decameters / 100}.{(decameters % 100).zero_pad(2)} km"
}

// For a round distance, as on a scale.
pub fn short_kilometers(meters: Int) -> Text {
  if meters % 1_000 == 0 { "{meters / 1_000} km" } else { "{F64(meters) / 1_000.0} km" }
}

pub fn walking_time(minutes: Int) -> Text {
  (hours, rest) = (minutes / 60, minutes % 60)
  if hours == 0 { "{rest} min" } else if rest == 0 { "{hours} h" } else { "{hours} h {rest} min" }
}

pub fn slope(percent: Int) -> Text {
  if percent == 0 { "level" } else if percent > 0 { "{percent}% up" } else { "{-percent}% down" }
}

expect [-4, 0, 12].map(slope) == ["4% down", "level", "12% up"]
expect [50, 1_500, 2_000].map(short_kilometers) == ["0.05 km", "1.5 km", "2 km"]
expect altitude(231_950) == "2,320 m"
expect [0, 7, 1_230].map(kilometers) == ["0.00 km", "0.07 km", "12.30 km"]
expect [0, 55, 60, 125].map(walking_time) == ["0 min", "55 min", "1 h", "2 h 5 min"]

test "a printed distance reads back exactly" {
  for decameters in 0..20_000 {
    expect kilometers(decameters) == "{(F64(decameters) / 100.0).to_fixed(2)} km"
  }
}
