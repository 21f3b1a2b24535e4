import ../rules/grid { Grid }
import ../rules/landscapes { at, plain, ramp }
import ../rules/terrain { Height }

test "a contour is drawn for every 20 m, and a label sits on the height that it names" {
  drawn = Sheet(ramp(9), 1, :kilometers)
  expect drawn.contours.map(line => line.height) == List.filled_by(13, i => 1_020 + 20 * i)
  expect Set.of(drawn.labels.spread.map(label => (label.height, label.spot.x)))
    == Set.of([(1_100, 11_111), (1_200, 22_223)])
}

test "in miles it's every 100 ft, and the labels are at every 500 ft" {
  // The ramp rises from 3,281 ft to 4,167 ft. 3,500 ft is 1,066.8 m, which it reaches after 742.2
  // m.
  drawn = Sheet(ramp(9), 1, :miles)
  expect drawn.contours.map(line => line.height) == List.filled_by(9, i => 3_300 + 100 * i)
  expect Set.of(drawn.labels.spread.map(label => (label.height, label.spot.x)))
    == Set.of([(3_500, 7_423), (4_000, 24_355)])
}

test "each kind of ground gets its own symbol, and no other" {
  ground = each(terrain.Ground.all)
  var land = plain()
  land.ground.set(at(5, 5), ground)
  sheet = Sheet(land, 1, :kilometers)
  expect (sheet.stones != "") == (ground is :scree) and (sheet.water != "") == (ground is :water)
  expect (sheet.cliffs != "") == (ground is :cliff) and (sheet.hachures != "") == (ground is :cliff)
}

test "a brook runs down the floor of a valley to the map's edge" {
  valley = Grid<Height>(point => 100_000 + 50 * point.x + 400 * (point.y - 50).abs())
  expect streams.brooks(valley).contains(" 400,10000 200,10000 0,10000")
}

test "a slope that faces away from the sun is the darker" {
  facing_east = Grid<Height>(point => 300_000 - 1_000 * point.x)
  expect relief.shadows(facing_east).count(path => path != "") == 7
  expect relief.shadows(ramp(50).heights).count(path => path != "") == 0
}
