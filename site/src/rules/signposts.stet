// Each stop on the walk has a signpost, with a finger for every other stop.
import ./legs { Leg }
import ./outing
import ./stops { Stop }

// A finger covers `legs[start..end]`, which are walked backward if it points back.
pub data Finger {
  key to: Stop,
  start: Size,
  end: Size,
  points_back: Bool,
  decameters: Int,
  minutes: Int,
}

pub data Signpost { key at: Stop, fingers: List<Finger> }

// A finger's legs run between its post and the stop that it names, and its figures are their sums.
spec fn is_exact(legs: [Leg], post: Stop, finger: Finger) -> Bool {
  if not (finger.start < finger.end <= legs.size) { return false }

  between = legs[finger.start..finger.end]
  ends = (legs[finger.start].from, legs[finger.end - 1].to)
  if finger.decameters != between.sum(leg => leg.decameters) { return false }
  if finger.points_back {
    ends == (finger.to, post) and finger.minutes == between.sum(leg => leg.minutes_back)
  } else {
    ends == (post, finger.to) and finger.minutes == between.sum(leg => leg.minutes)
  }
}

pub spec fn are_exact(legs: [Leg], posts: [Signpost]) -> Bool {
  posts.size == legs.size + 1 and every post in posts {
    post.fingers.size == legs.size
      and every finger in post.fingers { is_exact(legs, post.at, finger) }
  }
}

pub fn along(legs: [Leg]) -> List<Signpost> {
  proved require outing.is_chain(legs)
  claim are_exact(legs, result)

  List.filled_by(legs.size + 1, walked => signpost(legs, walked))
}

// The signpost that's met after walking so many legs.
fn signpost(legs: [Leg], walked: Size) -> Signpost {
  proved require outing.is_chain(legs) and walked <= legs.size
  claim result.fingers.size == legs.size
  claim every finger in result.fingers { is_exact(legs, result.at, finger) }

  var fingers = List<Finger>()
  for end in walked + 1..=legs.size {
    ahead = legs[walked..end]
    fingers.push(Finger {
      to: legs[end - 1].to,
      start: walked,
      end,
      points_back: false,
      decameters: ahead.sum(leg => leg.decameters),
      minutes: ahead.sum(leg => leg.minutes),
    })
  }

  for start in reverse 0..walked {
    behind = legs[start..walked]
    fingers.push(Finger {
      to: legs[start].from,
      start,
      end: walked,
      points_back: true,
      decameters: behind.sum(leg => leg.decameters),
      minutes: behind.sum(leg => leg.minutes_back),
    })
  }

  Signpost { at: if walked == 0 { :trailhead } else { legs[walked - 1].to }, fingers }
}
