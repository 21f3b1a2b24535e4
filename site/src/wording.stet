// How figures are written.
import ./rules/terrain { Height }

pub fn meters(amount: Int) -> Text { "{amount.with_commas()} m" }

pub fn altitude(height: Height) -> Text { meters((height + 50) / 100) }

expect altitude(231_950) == "2,320 m"
