// Each stop on the walk has a signpost, with a finger for every other stop. The legs here are the
// way out, and the direct way home if there is one, which makes them a ring.
import ./legs { Leg }
import ./outing
import ./stops { Stop }

part shortcuts

// `legs` are positions in the list, in the direction of the walk. A finger that points back sends
// her along them from the last to the first.
pub data Finger { key to: Stop, legs: List<Size>, points_back: Bool, hundredths: Int, minutes: Int }

pub data Signpost { key at: Stop, fingers: List<Finger> }

// These legs lead from one stop to the other, each leaving from the end of the one before.
spec fn run_between(legs: [Leg], named: [Size], from: Stop, to: Stop) -> Bool {
  named.size > 0
    and (every position in named { position < legs.size })
    and legs[named[0]].from == from
    and legs[named[named.size - 1]].to == to
    and every i in 1..named.size { legs[named[i]].from == legs[named[i - 1]].to }
}

// A finger's legs run between its post and the stop that it names, and its figures are their sums.
spec fn is_exact(legs: [Leg], post: Stop, finger: Finger) -> Bool {
  (from, to) = if finger.points_back { (finger.to, post) } else { (post, finger.to) }
  run_between(legs, finger.legs, from, to)
    and finger.hundredths == finger.legs.sum(i => legs[i].hundredths)
    and finger.minutes
      == if finger.points_back {
        finger.legs.sum(i => legs[i].minutes_back)
      } else {
        finger.legs.sum(i => legs[i].minutes)
      }
}

// On a ring, a finger only points back if that's less than half of the way round.
spec fn settles_ties(legs: [Leg], finger: Finger) -> Bool {
  if is_ring(legs) and finger.points_back {
    2 * finger.hundredths < legs.sum(leg => leg.hundredths)
  }
}

pub spec fn are_exact(legs: [Leg], posts: [Signpost]) -> Bool {
  posts.size == post_count(legs) and every post in posts {
    post.fingers.size == posts.size - 1 and every finger in post.fingers {
      is_exact(legs, post.at, finger) and settles_ties(legs, finger)
    }
  }
}

fn is_ring(legs: [Leg]) -> Bool { legs.last() is some(leg) and leg.to is :trailhead }

fn post_count(legs: [Leg]) -> Size {
  if is_ring(legs) { legs.size } else { legs.size + 1 }
}

// Where she is after walking so many legs.
fn stop_after(legs: [Leg], walked: Size) -> Stop {
  if walked == 0 { Stop.trailhead } else { legs[walked - 1].to }
}

// How often the walk is at a stop. On a ring, its start and its end count as one.
spec fn times_at(legs: [Leg], stop: Stop) -> Int {
  legs.count(leg => leg.to == stop) + if stop is :trailhead and not is_ring(legs) { 1 } else { 0 }
}

// The same, for just the first so many posts.
spec fn times_before(legs: [Leg], count: Int, stop: Stop) -> Int {
  if count == 0 {
    0
  } else {
    legs[..count - 1].count(leg => leg.to == stop) + if stop is :trailhead { 1 } else { 0 }
  }
}

// How often a post names a stop, on its fingers or as its own place.
spec fn Signpost.mentions(self, stop: Stop) -> Int {
  @fingers.count(finger => finger.to == stop) + if @at == stop { 1 } else { 0 }
}

// There's a post wherever the walk stops, and it names every other place where it does.
pub spec fn are_complete(legs: [Leg], posts: [Signpost]) -> Bool {
  every stop: Stop {
    posts.count(post => post.at == stop) == times_at(legs, stop)
      and every post in posts { post.mentions(stop) == times_at(legs, stop) }
  }
}

pub fn along(legs: [Leg]) -> List<Signpost> {
  proved require outing.is_chain(legs)
  claim are_exact(legs, result) and are_complete(legs, result) and span_the_gaps(legs, result)

  var posts = List<Signpost>()
  for here in 0..post_count(legs) {
    invariant posts.size == here
    invariant every i in 0..here {
      posts[i].at == stop_after(legs, i)
        and every finger in posts[i].fingers { spans_the_gap(legs, i, finger) }
    }

    invariant every stop: Stop {
      posts.count(post => post.at == stop) == times_before(legs, here, stop)
    }

    posts.push(signpost(legs, here))
  }

  posts
}

// The signpost that's met after walking so many legs. It points ahead and then back, nearest first.
fn signpost(legs: [Leg], here: Size) -> Signpost {
  proved require outing.is_chain(legs) and here < post_count(legs)
  claim result.at == stop_after(legs, here) and result.fingers.size == post_count(legs) - 1
  claim every finger in result.fingers {
    is_exact(legs, result.at, finger)
      and settles_ties(legs, finger)
      and spans_the_gap(legs, here, finger)
  }

  claim every stop: Stop { result.mentions(stop) == times_at(legs, stop) }

  var fingers = List<Finger>()
  for there in 0..post_count(legs) {
    invariant fingers.size == if here < there { there - 1 } else { there }
    invariant every stop: Stop {
      fingers.count(finger => finger.to == stop)
        == times_before(legs, there, stop)
          - if here < there and stop == stop_after(legs, here) { 1 } else { 0 }
    }

    if there != here { fingers.push(shorter_way(legs, here, there)) }
  }

  fingers.sort_by(finger => (finger.points_back, finger.legs.size))
  Signpost { at: stop_after(legs, here), fingers }
}

fn shorter_way(legs: [Leg], here: Size, there: Size) -> Finger {
  proved require outing.is_chain(legs) and here != there and max(here, there) < post_count(legs)
  claim result.to == stop_after(legs, there) and is_exact(legs, stop_after(legs, here), result)
  claim result.hundredths == gap(legs, here, there) and settles_ties(legs, result)

  if not is_ring(legs) { return Finger(legs, here, there, points_back: there < here) }

  onward = Finger(legs, here, there, points_back: false)
  back = Finger(legs, here, there, points_back: true)
  if back.hundredths < onward.hundredths { back } else { onward }
}

fn Finger.new(legs: [Leg], here: Size, there: Size, points_back: Bool) -> Finger {
  proved require outing.is_chain(legs) and here != there and max(here, there) < post_count(legs)
  proved require is_ring(legs) or points_back == (there < here)
  claim result.to == stop_after(legs, there) and result.points_back == points_back
  claim is_exact(legs, stop_after(legs, here), result)
  claim result.hundredths
    == if points_back { span(legs, there, here) } else { span(legs, here, there) }

  named = if points_back { stretch(legs, there, here) } else { stretch(legs, here, there) }
  Finger {
    to: stop_after(legs, there),
    points_back,
    hundredths: named.sum(i => legs[i].hundredths),
    minutes: if points_back {
      named.sum(i => legs[i].minutes_back)
    } else {
      named.sum(i => legs[i].minutes)
    },
    legs: named,
  }
}

// The legs from one post onward to another, which on a ring may be by way of the trailhead.
fn stretch(legs: [Leg], from: Size, to: Size) -> List<Size> {
  proved require outing.is_chain(legs) and from != to and max(from, to) < post_count(legs)
  proved require from < to or is_ring(legs)
  claim run_between(legs, result, stop_after(legs, from), stop_after(legs, to))
  claim result.sum(i => legs[i].hundredths) == span(legs, from, to)

  if from < to {
    positions(legs, from, to)
  } else {
    positions(legs, from, legs.size) + positions(legs, 0, to)
  }
}

fn positions(legs: [Leg], start: Size, end: Size) -> List<Size> {
  proved require start <= end <= legs.size
  claim result.size == end - start and every i in 0..result.size { result[i] == start + i }
  claim result.sum(i => legs[i].hundredths) == milestone(legs, end) - milestone(legs, start)

  List<Size>.filled_by(end - start, i => start + i)
}
