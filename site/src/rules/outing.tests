import ./landscapes { at, plain, ramp, walled_at }
import ./route { Order }
import ./terrain { Ground }

fn places(lake_x: Int, hut_x: Int) -> Places {
  Places { trailhead: at(0, 9), lake: at(lake_x, 9), hut: at(hut_x, 9), summit: at(30, 9) }
}

fn walk(outing: Outing) -> List<Text> {
  outing.legs.map(leg => "{leg.from.name} {leg.to.name} {leg.hundredths}")
}

test "the lower of the lake and the hut comes first" {
  expect walk(Outing(ramp(10), 20, 5, places(10, 25), Route {}, :kilometers))
    == ["trailhead lake 20", "lake hut 30", "hut summit 10"]
  expect walk(Outing(ramp(10), 20, 5, places(25, 10), Route {}, :kilometers))
    == ["trailhead hut 20", "hut lake 30", "lake summit 10"]
}

test "the walk goes on past a stop that's behind a cliff, or on one" {
  (lake_x, obstacle) = each((50, Obstacle.cut_off), (40, Obstacle.on_cliff))
  outing = Outing(walled_at(40), 20, 5, places(lake_x, 25), Route {}, :kilometers)
  expect walk(outing) == ["trailhead hut 50", "hut summit 10"]
  expect outing.misses == [Miss { stop: :lake, obstacle }]
}

test "a stop that's too steep names the grade that does reach it" {
  expect Outing(ramp(60), 14, 5, places(10, 25), Route {}, :kilometers).misses
      .map(miss => miss.obstacle)
    == [:too_steep(15), :too_steep(15), :too_steep(15)]
  expect Outing(ramp(60), 15, 5, places(10, 25), Route {}, :kilometers).misses.is_empty()
}

test "nothing can be reached from a flooded trailhead" {
  var land = plain()
  land.ground.set(at(0, 9), :water)
  outing = Outing(land, 20, 5, places(10, 25), Route {}, :kilometers)
  expect outing.legs.is_empty() and outing.misses.all(miss => miss.obstacle is :no_start)
}

test "a hut that shares the trailhead's square of cliff or water is missed" {
  (ground, obstacle) = each((Ground.cliff, Obstacle.on_cliff), (Ground.water, Obstacle.under_water))
  var land = plain()
  land.ground.set(at(0, 9), ground)
  outing = Outing(land, 20, 5, places(10, 0), Route {}, :kilometers)
  expect outing.legs.is_empty() and outing.misses.has(Miss { stop: :hut, obstacle })
}

test "her own order holds, whichever stop is lower" {
  route = Route { own_order: Order.of([:summit, :hut, :lake]) }
  expect walk(Outing(ramp(10), 20, 5, places(10, 25), route, :kilometers))
    == ["trailhead summit 60", "summit hut 10", "hut lake 30"]
  expect walk(Outing(ramp(10), 20, 5, places(25, 10), route, :kilometers))
    == ["trailhead summit 60", "summit hut 40", "hut lake 30"]
}

test "a skipped stop gets no leg, and is only missed if it's out of reach" {
  (lake_x, missed) = each((10, 0), (50, 1))
  outing = Outing(walled_at(40), 20, 5, places(lake_x, 25), Route { skips_lake: true }, :kilometers)
  expect walk(outing) == ["trailhead hut 50", "hut summit 10"] and outing.misses.size == missed
}
