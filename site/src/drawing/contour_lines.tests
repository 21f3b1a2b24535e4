import random
import ../rules/landscapes { plain, ramp }
import ./crossings { find_crossing }

// Heights right on a level and a centimeter to either side, and the tallest wall there can be.
const in_meters: List<Height> = [99_999, 100_000, 100_000, 100_001, 102_000, 104_000, 0, 350_000]
const in_feet: List<Height> = [91_439, 91_440, 91_440, 91_441, 94_488, 97_536, 0, 350_000]

test "contours don't cross among saddles, ties and sheer walls in the map's corner" {
  (units, awkward, count) = each((Units.kilometers, in_meters, 175), (Units.miles, in_feet, 114))
  var rng = random.new(u64(each(0..10)))
  heights = Grid<Height>(point => if point.x < 6 and point.y < 6 {
    awkward[rng.below(awkward.size)]
  } else {
    0
  })

  lines = Contours(heights, units).lines
  expect lines.size == count and find_crossing(lines.map(line => line.path)) is none
}

expect Contours(plain().heights, each(Units.all)).lines.is_empty()

test "a hidden label is left out, and its height gets another if there's room for one" {
  // The ramp's two heavier contours run from north to south, and the western one meets the plate.
  drawn = Contours(ramp(9).heights, :miles)
  expect drawn.clear_labels(_ => false) == drawn.labels
  expect drawn.clear_labels(spot => spot.y != 3_000).map(label => (label.height, label.spot.y))
    == [(3_500, 3_000), (4_000, 3_000)]
  expect drawn.clear_labels(spot => spot.y != 1_000).map(label => label.height) == [4_000]
  expect drawn.clear_labels(_ => true).is_empty()
}
