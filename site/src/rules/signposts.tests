import ./landscapes { at, plain }

fn leg(from: Stop, to: Stop, hundredths: Int, minutes: Int, minutes_back: Int) -> Leg {
  Leg { ..Leg(plain(), :kilometers, from, to, [at(0, 0)]), hundredths, minutes, minutes_back }
}

test "each post points ahead and then back, nearest first" {
  legs = [
    leg(:trailhead, :hut, 101, 40, 25), leg(:hut, :lake, 230, 65, 45),
    leg(:lake, :summit, 77, 30, 15),
  ]
  posts = along(legs)
  expect posts.map(post => post.at) == [:trailhead, :hut, :lake, :summit]
  expect posts.map(
    post => post.fingers.map(it => "{it.to.name} {it.hundredths} {it.minutes}").join(", ")
  )
    == [
      "hut 101 40, lake 331 105, summit 408 135",
      "lake 230 65, summit 307 95, trailhead 101 25",
      "summit 77 30, hut 230 45, trailhead 331 70",
      "lake 77 15, hut 307 60, trailhead 408 85",
    ]
}

expect along([]) == [Signpost { at: :trailhead, fingers: [] }]

fn board(finger: Finger) -> Text {
  way = if finger.points_back { "back" } else { "on" }
  "{finger.to.name} {way} {finger.legs.map(i => "{i}").join("+")} {finger.hundredths} {finger.minutes}"
}

test "on a ring, each finger takes the shorter way round, and goes onward on a tie" {
  legs = [
    leg(:trailhead, :hut, 100, 40, 25), leg(:hut, :lake, 200, 65, 45),
    leg(:lake, :summit, 250, 30, 15), leg(:summit, :trailhead, 50, 5, 10),
  ]
  expect along(legs).map(post => post.fingers.map(board).join(", ")) == [
    "hut on 0 100 40, lake on 0+1 300 105, summit back 3 50 10",
    "lake on 1 200 65, trailhead back 0 100 25, summit back 3+0 150 35",
    "summit on 2 250 30, trailhead on 2+3 300 35, hut back 1 200 45",
    "trailhead on 3 50 5, hut on 3+0 150 45, lake back 2 250 15",
  ]
}

// Tries every way of up to so many legs, each walked in either direction.
fn slow_shortest(legs: [Leg], from: Stop, to: Stop, most: Int) -> Int? {
  if from == to { return 0 }
  if most == 0 { return none }
  (legs + legs.map(it => it.reversed()))
    .filter(it => it.from == from)
    .filter_map(it => slow_shortest(legs, it.to, to, most - 1).map(rest => it.hundredths + rest))
    .min()
}

// These are few, so that there are many ties, and legs of no length.
type Length = Int where 0 <= it <= 3

test "no way along the legs is shorter than a finger's" (lengths: [Length; 4], is_closed: Bool) {
  for visited in 1..=3 {
    stops = Stop.all[..visited + 1] + [Stop.trailhead]
    count = if is_closed { visited + 1 } else { visited }
    legs = List.filled_by(count, i => leg(stops[i], stops[i + 1], lengths[i], 5, 5))
    for post in along(legs) {
      expect post.fingers.size == visited
      for finger in post.fingers {
        expect finger.hundredths == slow_shortest(legs, post.at, finger.to, 4)
      }
    }
  }
}
