import random
import ../rules/landscapes { plain }
import ./crossings { find_crossing }

// Heights right on a level and a centimeter to either side, and the tallest wall there can be.
const in_meters: List<Height> = [99_999, 100_000, 100_000, 100_001, 102_000, 104_000, 0, 350_000]
const in_feet: List<Height> = [91_439, 91_440, 91_440, 91_441, 94_488, 97_536, 0, 350_000]

test "contours don't cross among saddles, ties and sheer walls in the map's corner" {
  (units, awkward, count) = each((Units.kilometers, in_meters, 175), (Units.miles, in_feet, 114))
  var rng = random.new(u64(each(0..10)))
  heights = Grid<Height>(point => if point.x < 6 and point.y < 6 {
    awkward[rng.below(awkward.size)]
  } else {
    0
  })

  lines = Contours(heights, units).lines
  expect lines.size == count and find_crossing(lines.map(line => line.path)) is none
}

expect Contours(plain().heights, each(Units.all)).lines.is_empty()
