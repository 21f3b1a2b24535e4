// The proof that no way along the legs is shorter than a finger's. None of this runs.
part of signposts

// Whether these legs lead from one stop to another, each walked in whichever direction fits.
spec fn leads(way: [Leg], from: Stop, to: Stop) -> Bool {
  last = way.last() else return from == to
  before = way[..way.size - 1]
  (last.to == to and leads(before, from, last.from))
    or (last.from == to and leads(before, from, last.to))
}

spec fn is_way(listed: [Leg], way: [Leg], from: Stop, to: Stop) -> Bool {
  leads(way, from, to) and every leg in way {
    any other in listed { identical(leg, other) }
  }
}

// A way may take the listed legs in any order, and as often as it likes.
pub spec fn are_shortest(listed: [Leg], posts: [Signpost]) -> Bool {
  every post in posts {
    every finger in post.fingers {
      every way: List<Leg> {
        if is_way(listed, way, post.at, finger.to) {
          way.sum(leg => leg.hundredths) >= finger.hundredths
        }
      }
    }
  }
}

// How far she has come after so many legs.
spec fn milestone(legs: [Leg], walked: Int) -> Int { legs[..walked].sum(leg => leg.hundredths) }

// How far it is from one post onward to another.
spec fn span(legs: [Leg], from: Int, to: Int) -> Int {
  milestone(legs, to)
    - milestone(legs, from)
    + if from < to { 0 } else { milestone(legs, legs.size) }
}

// How far apart two posts are, by the shorter way round if there are two.
spec fn gap(legs: [Leg], here: Int, there: Int) -> Int {
  between = (milestone(legs, there) - milestone(legs, here)).abs()
  if is_ring(legs) { min(between, milestone(legs, legs.size) - between) } else { between }
}

// Its distance is the gap between its post and its stop.
spec fn spans_the_gap(legs: [Leg], here: Size, finger: Finger) -> Bool {
  any there in 0..post_count(legs) {
    finger.to == stop_after(legs, there) and finger.hundredths == gap(legs, here, there)
  }
}

pub spec fn span_the_gaps(legs: [Leg], posts: [Signpost]) -> Bool {
  posts.size == post_count(legs) and every here in 0..posts.size {
    posts[here].at == stop_after(legs, here)
      and every finger in posts[here].fingers { spans_the_gap(legs, here, finger) }
  }
}

// It's as long as one of the legs, and joins the same stops.
spec fn runs_along(legs: [Leg], leg: Leg) -> Bool {
  any other in legs {
    leg.hundredths == other.hundredths
      and ((leg.from == other.from and leg.to == other.to)
        or (leg.from == other.to and leg.to == other.from))
  }
}

spec fn are_posts_apart(legs: [Leg]) -> Bool {
  every here in 0..post_count(legs) {
    every there in 0..here { stop_after(legs, here) != stop_after(legs, there) }
  }
}

// The post at the end of a leg.
spec fn post_after(legs: [Leg], position: Size) -> Size {
  if position + 1 == post_count(legs) { 0 } else { position + 1 }
}

// Walking one leg changes the gap to any post by no more than its length.
proof fn a_leg_gains_its_length(legs: [Leg], here: Size, position: Size) {
  require here < post_count(legs) and position < legs.size
  claim (gap(legs, here, post_after(legs, position)) - gap(legs, here, position)).abs()
    <= legs[position].hundredths
}

// So no way closes a gap for less.
proof fn no_way_beats_the_gap(legs: [Leg], way: [Leg], here: Size, there: Size) {
  require outing.is_chain(legs) and are_posts_apart(legs) and max(here, there) < post_count(legs)
  require every leg in way { runs_along(legs, leg) }
  require leads(way, stop_after(legs, here), stop_after(legs, there))
  claim way.sum(leg => leg.hundredths) >= gap(legs, here, there)

  if way.last() is some(last) {
    before = way[..way.size - 1]
    position = legs.find_where(
      other => last.hundredths == other.hundredths
        and ((last.from == other.from and last.to == other.to)
          or (last.from == other.to and last.to == other.from))
    ) else return
    next = post_after(legs, position)
    prove legs[position].from == stop_after(legs, position)
      and legs[position].to == stop_after(legs, next)
    prove there == position or there == next
    previous = if there == position { next } else { position }
    no_way_beats_the_gap(legs, before, here, previous)
    a_leg_gains_its_length(legs, here, position)
  }
}

proof fn posts_are_apart(legs: [Leg]) {
  require every stop: Stop { times_at(legs, stop) <= 1 }
  claim are_posts_apart(legs)
}

pub proof fn there_is_no_shortcut(legs: [Leg], listed: [Leg], posts: [Signpost]) {
  require outing.is_chain(legs) and every stop: Stop { times_at(legs, stop) <= 1 }
  require span_the_gaps(legs, posts) and every leg in listed { runs_along(legs, leg) }
  claim are_shortest(listed, posts)

  posts_are_apart(legs)
  prove every here in 0..posts.size {
    every there in 0..posts.size {
      every way: List<Leg> {
        if is_way(listed, way, stop_after(legs, here), stop_after(legs, there)) {
          way.sum(leg => leg.hundredths) >= gap(legs, here, there)
        }
      }
    }
  } by {
    no_way_beats_the_gap(legs, way, here, there)
  }
}
