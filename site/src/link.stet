// Writes a plan as a row of numbers for the page's address, and reads it back.
import ./rules/effort { Dislike }
import ./rules/grid { Column, Point, Row }
import ./rules/mountain { Dial, Seed, Shape }
import ./rules/plan { Plan }
import ./rules/steps { Grade }

pub fn write(plan: Plan) -> Text {
  shape = plan.shape
  dials = "{shape.seed}.{shape.height}.{shape.ridges}.{shape.cliffs}.{shape.scree}"
  walk = "{plan.grade}.{plan.dislike}.{if plan.is_round_trip { 1 } else { 0 }}"
  places = [plan.trailhead, plan.lake, plan.hut].map(point => "{point.x}.{point.y}")
  "{dials}-{walk}-{places.join("-")}"
}

pub fn read(code: Str) -> Plan? {
  [dials, walk, trailhead, lake, hut] = code.split('-').list() else return none
  [grade, dislike, round_trip] = (try numbers(walk)) else return none
  Plan {
    shape: try read_shape(dials),
    grade: try Grade.of(grade),
    dislike: try Dislike.of(dislike),
    is_round_trip: round_trip != 0,
    trailhead: try read_point(trailhead),
    lake: try read_point(lake),
    hut: try read_point(hut),
  }
}

fn read_shape(code: Str) -> Shape? {
  [seed, height, ridges, cliffs, scree] = (try numbers(code)) else return none
  Shape {
    seed: try Seed.of(seed),
    height: try Dial.of(height),
    ridges: try Dial.of(ridges),
    cliffs: try Dial.of(cliffs),
    scree: try Dial.of(scree),
  }
}

fn read_point(code: Str) -> Point? {
  [x, y] = (try numbers(code)) else return none
  Point { x: try Column.of(x), y: try Row.of(y) }
}

fn numbers(code: Str) -> List<Int>? {
  var found = List<Int>()
  for part in code.split('.') { found.push(try part.to_int()) }
  found
}

test "any plan is read back as it was written" (plan: Plan) { expect read(write(plan)) == plan }

test "a code that's cut short or out of range is refused" {
  good = write(Plan { grade: 33, hut: Point { x: 150, y: 110 } })
  expect read(
    each("", good[..20], good + ".1", good.replace("-33.", "-41."), good.replace("150", "151"))
  ) is none
}
