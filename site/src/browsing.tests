// The steps, and the ways to read the page back, that the page tests share.
import test_tabs { BoundingBox, BrowserTab, becomes_true, css, open_blank_tab, open_tab }
import ./link
import ./rules/grid { Point }
import ./rules/mountain
import ./rules/plan { Plan }
import ./rules/stops { Stop }
import ./rules/terrain { Terrain }

// The page opens on this plan, and on this land.
pub const first_mountain = "3.5.6.5.4-16.3.0-22.96-52.62-98.62"

pub fn first_land() -> Terrain { mountain.raise(Plan {}.shape, Plan {}.lake) }

pub fn settle(tab: BrowserTab) {
  expect becomes_true(30s, () => tab.count(css(".surveying")) == 0)
}

pub fn open(address: Str) -> BrowserTab {
  tab = open_tab(address)
  settle(tab)
  tab
}

pub fn open_plan(plan: Plan) -> BrowserTab { open("/?plan={link.write(plan)}") }

pub const phone = 390
pub const wide_page = 1_440

// A window that's no wider than a phone has a touch screen.
pub fn open_at(width: Int, code: Str) -> BrowserTab {
  tab = open_blank_tab()
  if width <= phone { tab.add_touch_screen() }
  tab.resize(width, 900)
  tab.visit("/?plan={code}")
  settle(tab)
  tab
}

pub fn click_and_settle(tab: BrowserTab, control: Str) {
  tab.click(control)
  settle(tab)
}

pub fn turn(tab: BrowserTab, dial: Str, setting: Int) {
  tab.type(dial, "{setting}")
  settle(tab)
}

// The trail that's drawn to a stop, each of whose corners has to be exactly on a survey point.
pub fn drawn_trail(tab: BrowserTab, stop: Stop) -> List<Point> {
  settle(tab)
  course = tab.attribute(css(".trail[data-to={stop.name}]"), "d") else return []
  corners = pairs(course)
  points = corners.map(((x, y)) => Point.nearest(x / 200.0, y / 200.0))
  expect corners == points.map(point => (200.0 * F64(point.x), 200.0 * F64(point.y)))
  points
}

// Reads a path such as "M1,2 3,4".
pub fn pairs(path: Str) -> List<(F64, F64)> {
  path[1..].split(' ').list().map(pair => {
    (x, y) = pair.cut(',')
    (x.to_float() else panic("no x"), y?.to_float() else panic("no y"))
  })
}

// The texts down a column of the table of legs, counting from 1.
pub fn column(tab: BrowserTab, number: Int) -> List<Text> {
  tab.texts(css(".logbook tbody tr > :nth-child({number})"))
}

// The distance and the time of the whole walk.
pub fn totals(tab: BrowserTab) -> (Text, Text) {
  figures = tab.texts(css(".totals dd"))
  (figures[0], figures[2])
}

// The target for a signpost's finger. `more` is added to its selector.
pub fn finger(post: Str, to: Str, more: Str = "") -> Text {
  css("[data-at={post}] .finger[data-to={to}]{more}")
}

// In pixels from the window's corner.
pub fn middle(tab: BrowserTab, target: Str) -> (F64, F64) {
  box = tab.bounding_box(target)
  (box.x + box.width / 2.0, box.y + box.height / 2.0)
}

// This allows half a pixel for rounding.
pub fn is_within(inner: BoundingBox, outer: BoundingBox) -> Bool {
  (left, top) = (inner.x - outer.x, inner.y - outer.y)
  margins = [left, top, outer.width - inner.width - left, outer.height - inner.height - top]
  margins.all(margin => margin > -0.5)
}
