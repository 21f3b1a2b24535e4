import random
import ../rules/landscapes { plain }
import ./crossings { find_crossing }

// Heights right on a level and a centimeter to either side, and the tallest wall there can be.
const awkward: List<Height> = [99_999, 100_000, 100_000, 100_001, 102_000, 104_000, 0, 350_000]

test "contours don't cross among saddles, ties and sheer walls in the map's corner" {
  var rng = random.new(u64(each(0..10)))
  heights = Grid<Height>(point => if point.x < 6 and point.y < 6 {
    awkward[rng.below(awkward.size)]
  } else {
    0
  })

  lines = Contours(heights).lines
  expect lines.size == 175 and find_crossing(lines.map(line => line.path)) is none
}

expect Contours(plain().heights).lines.is_empty()
