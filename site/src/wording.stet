// How figures are written.
import ./rules/terrain { Height }
import ./rules/units { Units }

// For whole meters or feet.
pub fn height(units: Units, amount: Int) -> Text { "{amount.with_commas()} {units.height_mark}" }

pub fn altitude(units: Units, centimeters: Height) -> Text {
  height(units, units.whole_height(centimeters))
}

// This is exact, so printed distances add up as the numbers behind them do.
pub fn distance(units: Units, hundredths: Int) -> Text {
  "{hundredths / 100}.{(hundredths % 100).zero_pad(2)} {units.distance_mark}"
}

// For a round distance, as on a scale.
pub fn short_distance(units: Units, thousandths: Int) -> Text {
  number = if thousandths % 1_000 == 0 {
    "{thousandths / 1_000}"
  } else {
    "{F64(thousandths) / 1_000.0}"
  }

  "{number} {units.distance_mark}"
}

pub fn walking_time(minutes: Int) -> Text {
  (hours, rest) = (minutes / 60, minutes % 60)
  if hours == 0 { "{rest} min" } else if rest == 0 { "{hours} h" } else { "{hours} h {rest} min" }
}

pub fn slope(percent: Int) -> Text {
  if percent == 0 { "level" } else if percent > 0 { "{percent}% up" } else { "{-percent}% down" }
}

expect [-4, 0, 12].map(slope) == ["4% down", "level", "12% up"]

expect [50, 1_500, 2_000].map(it => short_distance(:kilometers, it))
  == ["0.05 km", "1.5 km", "2 km"]

expect Units.all.map(units => altitude(units, 231_950)) == ["2,320 m", "7,610 ft"]
expect [0, 7, 1_230].map(it => distance(:kilometers, it)) == ["0.00 km", "0.07 km", "12.30 km"]
expect [0, 55, 60, 125].map(walking_time) == ["0 min", "55 min", "1 h", "2 h 5 min"]

test "a printed distance reads back exactly" {
  (units, mark) = each((Units.kilometers, "km"), (Units.miles, "mi"))
  for hundredths in 0..20_000 {
    expect distance(units, hundredths) == "{(F64(hundredths) / 100.0).to_fixed(2)} {mark}"
  }
}
