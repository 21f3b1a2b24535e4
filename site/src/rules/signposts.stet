// Each stop on the walk has a signpost, with a finger for every other stop.
import ./legs { Leg }
import ./outing
import ./stops { Stop }

// A finger covers `legs[start..end]`, which are walked backward if it points back.
pub data Finger {
  key to: Stop,
  start: Size,
  end: Size,
  points_back: Bool,
  decameters: Int,
  minutes: Int,
}

pub data Signpost { key at: Stop, fingers: List<Finger> }

// A finger's legs run between its post and the stop that it names, and its figures are their sums.
spec fn is_exact(legs: [Leg], post: Stop, finger: Finger) -> Bool {
  if not (finger.start < finger.end <= legs.size) { return false }

  between = legs[finger.start..finger.end]
  ends = (legs[finger.start].from, legs[finger.end - 1].to)
  if finger.decameters != between.sum(leg => leg.decameters) { return false }
  if finger.points_back {
    ends == (finger.to, post) and finger.minutes == between.sum(leg => leg.minutes_back)
  } else {
    ends == (post, finger.to) and finger.minutes == between.sum(leg => leg.minutes)
  }
}

pub spec fn are_exact(legs: [Leg], posts: [Signpost]) -> Bool {
  posts.size == legs.size + 1 and every post in posts {
    post.fingers.size == legs.size
      and every finger in post.fingers { is_exact(legs, post.at, finger) }
  }
}

// How often the walk is at a stop, counting its start.
spec fn times_at(legs: [Leg], stop: Stop) -> Int {
  legs.count(leg => leg.to == stop) + if stop is :trailhead { 1 } else { 0 }
}

// How often a post names a stop, on its fingers or as its own place.
spec fn Signpost.mentions(self, stop: Stop) -> Int {
  @fingers.count(finger => finger.to == stop) + if @at == stop { 1 } else { 0 }
}

// There's a post wherever the walk stops, and it names every other place where it does.
pub spec fn are_complete(legs: [Leg], posts: [Signpost]) -> Bool {
  every stop: Stop {
    posts.count(post => post.at == stop) == times_at(legs, stop)
      and every post in posts { post.mentions(stop) == times_at(legs, stop) }
  }
}

pub fn along(legs: [Leg]) -> List<Signpost> {
  proved require outing.is_chain(legs)
  claim are_exact(legs, result) and are_complete(legs, result)

  posts = List.filled_by(legs.size + 1, walked => signpost(legs, walked))
  prove every stop: Stop { posts.count(post => post.at == stop) == times_at(legs, stop) } by {
    prove every walked in 0..=legs.size {
      posts[..walked + 1].count(post => post.at == stop) == times_at(legs[..walked], stop)
    }
  }

  posts
}

// The signpost that's met after walking so many legs.
fn signpost(legs: [Leg], walked: Size) -> Signpost {
  proved require outing.is_chain(legs) and walked <= legs.size
  claim result.fingers.size == legs.size
  claim every finger in result.fingers { is_exact(legs, result.at, finger) }
  claim result.at == if walked == 0 { Stop.trailhead } else { legs[walked - 1].to }
  claim every stop: Stop { result.mentions(stop) == times_at(legs, stop) }

  at = if walked == 0 { Stop.trailhead } else { legs[walked - 1].to }
  var fingers = List<Finger>()
  for end in walked + 1..legs.size + 1 {
    ahead = legs[walked..end]
    fingers.push(Finger {
      to: legs[end - 1].to,
      start: walked,
      end,
      points_back: false,
      decameters: ahead.sum(leg => leg.decameters),
      minutes: ahead.sum(leg => leg.minutes),
    })
  }

  for start in reverse 0..walked {
    invariant every stop: Stop {
      Signpost { at, fingers }.mentions(stop)
        == times_at(legs, stop) - if start == 0 { 0 } else { times_at(legs[..start - 1], stop) }
    }

    behind = legs[start..walked]
    fingers.push(Finger {
      to: legs[start].from,
      start,
      end: walked,
      points_back: true,
      decameters: behind.sum(leg => leg.decameters),
      minutes: behind.sum(leg => leg.minutes_back),
    })
  }

  Signpost { at, fingers }
}
