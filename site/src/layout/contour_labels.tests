import ../rules/landscapes { ramp }

test "a hidden label is left out, and its height gets another if there's room for one" {
  // The ramp's two heavier contours run from north to south, and the western one meets the plate.
  labels = Labels(Contours(ramp(9).heights, :miles), :miles)
  expect labels.in_the_clear(_ => false) == labels.spread
  expect labels.in_the_clear(spot => spot.y != 3_000).map(label => (label.height, label.spot.y))
    == [(3_500, 3_000), (4_000, 3_000)]
  expect labels.in_the_clear(spot => spot.y != 1_000).map(label => label.height) == [4_000]
  expect labels.in_the_clear(_ => true).is_empty()
}
