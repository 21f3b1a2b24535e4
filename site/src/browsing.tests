// Steps that the page tests share.
import test_tabs { BoundingBox, BrowserTab, becomes_true, css, open_blank_tab, open_tab }
import ./rules/grid { Point }
import ./link
import ./rules/plan { Plan }
import ./rules/stops { Stop }

pub fn settle(tab: BrowserTab) {
  expect becomes_true(30s, () => tab.count(css(".surveying")) == 0)
}

pub fn open(address: Str) -> BrowserTab {
  tab = open_tab(address)
  settle(tab)
  tab
}

pub fn open_plan(plan: Plan) -> BrowserTab { open("/?plan={link.write(plan)}") }

pub const phone = 390
pub const wide_page = 1_440

// A window that's no wider than a phone has a touch screen.
pub fn open_at(width: Int, code: Str) -> BrowserTab {
  tab = open_blank_tab()
  if width <= phone { tab.add_touch_screen() }
  tab.resize(width, 900)
  tab.visit("/?plan={code}")
  settle(tab)
  tab
}

pub fn turn(tab: BrowserTab, dial: Str, setting: Int) {
  tab.type(dial, "{setting}")
  settle(tab)
}

// The points of the trail that's drawn to a stop.
pub fn drawn_trail(tab: BrowserTab, stop: Stop) -> List<Point> {
  settle(tab)
  course = tab.attribute(css(".trail[data-to={stop.name}]"), "d") else return []
  pairs(course).map(((x, y)) => Point.nearest(x / 200.0, y / 200.0))
}

// Reads a path such as "M1,2 3,4".
pub fn pairs(path: Str) -> List<(F64, F64)> {
  path[1..].split(' ').list().map(pair => {
    (x, y) = pair.cut(',')
    (x.to_float() else panic("no x"), y?.to_float() else panic("no y"))
  })
}

// The texts down a column of the table of legs, counting from 1.
pub fn column(tab: BrowserTab, number: Int) -> List<Text> {
  tab.texts(css(".logbook tbody tr > :nth-child({number})"))
}

// The distance and the time of the whole walk.
pub fn totals(tab: BrowserTab) -> (Text, Text) {
  figures = tab.texts(css(".totals dd"))
  (figures[0], figures[2])
}

// This allows half a pixel for rounding.
pub fn is_within(inner: BoundingBox, outer: BoundingBox) -> Bool {
  (left, top) = (inner.x - outer.x, inner.y - outer.y)
  margins = [left, top, outer.width - inner.width - left, outer.height - inner.height - top]
  margins.all(margin => margin > -0.5)
}
