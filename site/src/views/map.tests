import test_tabs { css }
import ../browsing { open_plan, pairs }
import ../rules/grid { Point }
import ../rules/plan { Plan }
import ../scene { survey }

with test_tabs

// The rules are proved for a trail's exact points, so a rounded corner could cut across a cliff.
test "each trail is drawn through exactly the points that were surveyed" {
  (plan, drawn) = each(
    (Plan {}, 3),
    (Plan { hut: Point { x: 30, y: 80 }, grade: 30, ending: :same_way }, 3),
    (Plan { ending: :direct_way }, 4),
  )
  tab = open_plan(plan)
  legs = survey(plan).itinerary[..drawn]
  expect tab.count(css(".trail")) == drawn
  for leg in legs {
    expect pairs(tab.attribute(css(".trail[data-to={leg.to.name}]"), "d") else "")
      == leg.trail.map(point => (200.0 * F64(point.x), 200.0 * F64(point.y)))
  }
}
