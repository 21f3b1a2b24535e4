// The scales of the height profile. Places on the chart are in percent from its top left corner.
import ../rules/profile { Profile }

// As in the profile, the length is in thousandths of a kilometer or of a mile, and the rest are in
// meters or feet.
pub data Axes { length: Int, low: Int, high: Int, height_step: Int }

pub fn Axes.new(profile: Profile) -> Axes {
  heights = profile.positions.map(position => position.height.to_int_clamped())
  lowest = heights.min() else panic("a profile has positions")
  highest = (heights.max() else panic("a profile has positions")) + 1
  height_step = round_step(highest - lowest, 4)
  Axes {
    length: profile.end().walked.round().to_int_clamped(),
    low: lowest.round_down(height_step),
    high: highest.round_up(height_step),
    height_step,
  }
}

pub fn Axes.across(self, walked: F64) -> F64 { (100.0 * walked / F64(@length)).round_to(3) }

pub fn Axes.down(self, height: F64) -> F64 {
  (100.0 * (F64(@high) - height) / F64(@high - @low)).round_to(3)
}

pub fn Axes.height_ticks(self) -> List<Int> { ticks(@low, @high, @height_step) }

pub fn Axes.distance_ticks(self) -> List<Int> { ticks(0, @length, round_step(@length, 6)) }

pub fn Axes.line(self, profile: Profile) -> Text {
  "M" + profile.positions.map(it => "{@across(it.walked)},{@down(it.height)}").join(" ")
}

fn ticks(from: Int, to: Int, step: Int) -> List<Int> {
  List.filled_by((to - from) / step + 1, i => from + i * step)
}

// The smallest of 10, 20, 50, 100 and so on that covers a span in so many steps.
fn round_step(span: Int, most_steps: Int) -> Int {
  var power = 10
  loop {
    for step in [power, 2 * power, 5 * power] {
      if step * most_steps >= span { return step }
    }

    power *= 10
  }
}

expect [1, 800, 801].map(span => round_step(span, 4)) == [10, 200, 500]
