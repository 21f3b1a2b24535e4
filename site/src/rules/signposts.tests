import ./landscapes { at, plain }

fn leg(from: Stop, to: Stop, decameters: Int, minutes: Int, minutes_back: Int) -> Leg {
  Leg { ..Leg(plain(), from, to, [at(0, 0)]), decameters, minutes, minutes_back }
}

test "each post points ahead and then back, nearest first" {
  legs = [
    leg(:trailhead, :hut, 101, 40, 25), leg(:hut, :lake, 230, 65, 45),
    leg(:lake, :summit, 77, 30, 15),
  ]
  posts = along(legs)
  expect posts.map(post => post.at) == [:trailhead, :hut, :lake, :summit]
  expect posts.map(
    post => post.fingers.map(it => "{it.to.name} {it.decameters} {it.minutes}").join(", ")
  )
    == [
      "hut 101 40, lake 331 105, summit 408 135",
      "lake 230 65, summit 307 95, trailhead 101 25",
      "summit 77 30, hut 230 45, trailhead 331 70",
      "lake 77 15, hut 307 60, trailhead 408 85",
    ]
}

expect along([]) == [Signpost { at: :trailhead, fingers: [] }]
