import test_tabs { css }
import ../browsing { open_plan, pairs }
import ../rules/grid { Point }
import ../rules/plan { Plan }
import ../scene { survey }

with test_tabs

// The rules are proved for a trail's exact points, so a rounded corner could cut across a cliff.
test "each trail is drawn through exactly the points that were surveyed" {
  plan = each(Plan {}, Plan { hut: Point { x: 30, y: 80 }, grade: 30, is_round_trip: true })
  tab = open_plan(plan)
  legs = survey(plan).outing.legs
  expect legs.size == 3 and tab.count(css(".trail")) == 3
  for leg in legs {
    expect pairs(tab.attribute(css(".trail[data-to={leg.to.name}]"), "d") else "")
      == leg.trail.map(point => (200.0 * F64(point.x), 200.0 * F64(point.y)))
  }
}
