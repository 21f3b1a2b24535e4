// Writes a plan as a row of numbers for the page's address, and reads it back. Any route but the
// usual one adds a part in words, which comes before the places so that it can't be cut off unseen.
// For the same reason, miles are named at the very start.
import ./rules/effort { Dislike }
import ./rules/grid { Column, Point, Row }
import ./rules/itinerary { Ending }
import ./rules/mountain { Dial, Seed, Shape }
import ./rules/plan { Plan }
import ./rules/route { Order, Route, lake_first }
import ./rules/steps { Grade }
import ./rules/stops { Stop }

const miles_prefix = "miles-"

pub fn write(plan: Plan) -> Text {
  shape = plan.shape
  dials = "{shape.seed}.{shape.height}.{shape.ridges}.{shape.cliffs}.{shape.scree}"
  walk = "{plan.grade}.{plan.dislike}.{write_ending(plan.ending)}"
  places = [plan.trailhead, plan.lake, plan.hut].map(point => "{point.x}.{point.y}")
  route = if plan.route == Route {} { "" } else { "-{write_route(plan.route)}" }
  units = if plan.units is :miles { miles_prefix } else { "" }
  "{units}{dials}-{walk}{route}-{places.join("-")}"
}

table write_ending(ending: Ending) -> Str {
  :one_way    => "0"
  :same_way   => "1"
  :direct_way => "direct"
}

// Her own order looks like "summit.nohut.lake", and the automatic one like
// "auto.lake.nohut.summit".
fn write_route(route: Route) -> Text {
  stops = (route.own_order else lake_first).stops()
  words = stops.map(stop => "{if route.skips(stop) { "no" } else { "" }}{stop.name}")
  "{if route.own_order is none { "auto." } else { "" }}{words.join(".")}"
}

pub fn read(code: Str) -> Plan? {
  in_miles = code.strip_prefix(miles_prefix)
  var parts = (in_miles else code).split('-').list()
  route = if parts.size == 6 { try read_route(parts.remove(2)) } else { Route {} }
  [dials, walk, trailhead, lake, hut] = parts else return none
  (settings, some(ending)) = walk.cut_last('.') else return none
  [grade, dislike] = (try numbers(settings)) else return none
  Plan {
    shape: try read_shape(dials),
    grade: try Grade.of(grade),
    dislike: try Dislike.of(dislike),
    route,
    ending: try read_ending(ending),
    trailhead: try read_point(trailhead),
    lake: try read_point(lake),
    hut: try read_point(hut),
    units: if in_miles is none { :kilometers } else { :miles },
  }
}

// Any number but 0 has always meant the same way back, so the direct way has a word.
fn read_ending(code: Str) -> Ending? {
  if code == write_ending(:direct_way) { return :direct_way }
  if (try code.to_int()) == 0 { :one_way } else { :same_way }
}

fn read_route(code: Str) -> Route? {
  automatic = code.strip_prefix("auto.")
  var route = Route {}, stops = List<Stop>()
  for word in (automatic else code).split('.') {
    skipped = word.strip_prefix("no")
    stop = try Stop.from_name(skipped else word)
    stops.push(stop)
    if skipped is not none { route = try route.toggled(stop) }
  }

  order = try Order.of(stops)
  if automatic is none { route.own_order = order }
  route
}

fn read_shape(code: Str) -> Shape? {
  [seed, height, ridges, cliffs, scree] = (try numbers(code)) else return none
  Shape {
    seed: try Seed.of(seed),
    height: try Dial.of(height),
    ridges: try Dial.of(ridges),
    cliffs: try Dial.of(cliffs),
    scree: try Dial.of(scree),
  }
}

fn read_point(code: Str) -> Point? {
  [x, y] = (try numbers(code)) else return none
  Point { x: try Column.of(x), y: try Row.of(y) }
}

fn numbers(code: Str) -> List<Int>? {
  var found = List<Int>()
  for part in code.split('.') { found.push(try part.to_int()) }
  found
}

test "any plan is read back as it was written" (plan: Plan) { expect read(write(plan)) == plan }

test "a code that's cut short or out of range is refused" {
  good = write(Plan { grade: 33, hut: Point { x: 150, y: 110 } })
  expect read(
    each("", good[..20], good + ".1", good.replace("-33.", "-41."), good.replace("150", "151"))
  ) is none
}

fn with_route(words: Str) -> Text { "3.5.6.5.4-16.3.0-{words}-22.96-52.62-98.62" }

test "a route is read from its words, and the usual one needs none" {
  expect write(Plan {}) == "3.5.6.5.4-16.3.0-22.96-52.62-98.62"
  expect read(with_route("auto.lake.nohut.summit"))?.route == Route { skips_hut: true }
  expect read(with_route("nosummit.hut.lake"))?.route
    == Route { own_order: Order.of([:summit, :hut, :lake]), skips_summit: true }
}

test "a route that names a stop twice, leaves one out or skips all three is refused" {
  words = each(
    "lake.lake.summit",
    "lake.nolake.summit",
    "nohut.nohut.summit",
    "lake.hut.summit.hut",
    "nolake.nohut.nosummit",
    "lake.hut",
    "lake.hut.trailhead",
    "lake.hut.top",
    "",
  )
  expect read(with_route(each("", "auto.") + words)) is none
}

test "a link that's cut short is never read as another route" {
  code = with_route("summit.nohut.lake")
  for size in 0..code.size {
    if read(code[..size]) is some(plan) { expect plan.route == read(code)?.route }
  }
}

test "a link is in miles just if it begins by saying so" {
  code = "3.5.6.5.4-16.3.0-22.96-52.62-98.62"
  expect read(code)?.units == :kilometers and read("miles-{code}") == Plan { units: :miles }
  expect read(each("miles-", "miles-miles-{code}", "feet-{code}", "{code}-miles")) is none
}

test "a link from before there were routes has the ending that it had" {
  (flag, ending) = each(("0", Ending.one_way), ("1", Ending.same_way), ("2", Ending.same_way))
  expect read("3.5.6.5.4-16.3.{flag}-22.96-52.62-98.62") == Plan { ending }
}
