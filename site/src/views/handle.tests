import random
import test_tabs { BrowserTab, css }
import ../browsing { drawn_trail, first_mountain, middle, open, open_at, phone, settle, wide_page }
import ../link
import ../rules/landscapes { at }
import ../rules/plan { Plan }
import ../rules/route { Route }

with test_tabs

fn point_at_place(tab: BrowserTab, x: F64, y: F64) {
  map = tab.bounding_box(css("#map"))
  tab.point_at(css("#map"), map.width * x / 150.0, map.height * y / 110.0)
}

test "the arrow keys move a stop, and its trail follows" {
  tab = open("/")
  expect drawn_trail(tab, :hut).last() == at(98, 62)
  tab.press_in("Move the hut", "left")
  tab.press_in("Move the hut", "shift+down")
  expect drawn_trail(tab, :hut).last() == at(97, 67)
}

test "the arrow keys stop at the map's edge, and one Back undoes just them" {
  tab = open("/?plan=3.5.6.5.4-16.3.0-22.96-52.62-148.62")
  tab.click("Back the same way")
  for key in ["shift+right", "right"] {
    tab.press_in("Move the hut", key)
    expect tab.address() == "/?plan=3.5.6.5.4-16.3.1-22.96-52.62-150.62"
  }

  tab.back()
  expect tab.address() == "/?plan=3.5.6.5.4-16.3.1-22.96-52.62-148.62"
  expect tab.is_checked("Back the same way")
}

test "the browser's shortcuts, such as Alt+Left for Back, move neither a stop nor the map" {
  tab = open("/")
  tab.click("Zoom in")
  test_tabs.wait(1s)
  before = tab.bounding_box(css("#map")).x
  for stop in ["trailhead", "lake", "hut"] {
    for held in ["alt", "meta", "ctrl", "shift+alt"] {
      for key in ["left", "right", "up", "down"] {
        tab.press_in("Move the {stop}", "{held}+{key}")
        expect tab.address() == "/" and tab.bounding_box(css("#map")).x == before
      }
    }
  }
}

test "a stop is dragged, and stays where it's dropped" {
  tab = open("/")
  point_at_place(tab, 52.0, 62.0)
  tab.pointer_down()
  point_at_place(tab, 40.0, 80.0)
  tab.pointer_up()
  point_at_place(tab, 41.0, 81.0)
  expect drawn_trail(tab, :lake).last() == at(40, 80)
}

test "Escape puts a dragged stop back" {
  tab = open("/")
  point_at_place(tab, 52.0, 62.0)
  tab.pointer_down()
  point_at_place(tab, 40.0, 80.0)
  expect drawn_trail(tab, :lake).last() == at(40, 80)
  tab.press("escape")
  point_at_place(tab, 30.0, 80.0)
  tab.pointer_up()
  expect drawn_trail(tab, :lake).last() == at(52, 62)
}

test "a touch that's interrupted puts the stop back" {
  tab = open("/")
  tab.finger_down("Move the lake", 14.0, 14.0)
  tab.finger_move(css("#map"), 200.0, 400.0)
  expect drawn_trail(tab, :lake).last() != at(52, 62)
  tab.cancel_touch()
  expect drawn_trail(tab, :lake).last() == at(52, 62)
}

test "on a zoomed map, a stop stays under the pointer and the map stays still" {
  tab = open("/")
  tab.click("Zoom in")
  test_tabs.wait(1s)
  before = tab.bounding_box(css("#map"))
  point_at_place(tab, 52.0, 62.0)
  tab.pointer_down()
  point_at_place(tab, 60.0, 75.0)
  tab.pointer_up()
  expect drawn_trail(tab, :lake).last() == at(60, 75)
  expect tab.bounding_box(css("#map")) == before
}

test "a stop that's dragged off the map stays in the corner, and can be picked up again" {
  tab = open("/")
  point_at_place(tab, 52.0, 62.0)
  tab.pointer_down()
  point_at_place(tab, 160.0, 120.0)
  tab.pointer_up()
  expect tab.address().contains("-150.110-")

  point_at_place(tab, 149.0, 109.0)
  tab.pointer_down()
  point_at_place(tab, 51.0, 61.0)
  tab.pointer_up()
  expect drawn_trail(tab, :lake).last() == at(52, 62)
}

// A finger on a phone, or else the mouse. Its positions are in the window, whatever the page does.
type Hand { tab: BrowserTab, is_finger: Bool }

fn Hand.new(width: Int, code: Str) -> Hand {
  Hand { tab: open_at(width, code), is_finger: width <= phone }
}

fn Hand.on_map(self, position: (F64, F64)) -> (F64, F64) {
  map = @tab.bounding_box(css("#map"))
  (position.0 - map.x, position.1 - map.y)
}

fn Hand.press(self, position: (F64, F64)) {
  (x, y) = @on_map(position)
  if @is_finger {
    @tab.finger_down(css("#map"), x, y)
  } else {
    @tab.point_at(css("#map"), x, y)
    @tab.pointer_down()
  }
}

fn Hand.move(self, to: (F64, F64)) {
  (x, y) = @on_map(to)
  if @is_finger { @tab.finger_move(css("#map"), x, y) } else { @tab.point_at(css("#map"), x, y) }
}

fn Hand.lift(self) {
  if @is_finger { @tab.finger_up() } else { @tab.pointer_up() }
}

test "a drag from the middle of a marker takes it, though another is close by" {
  set_time_limit(2m)
  (width, hut, stop, below, rise, ending) = each(
    (phone, "52.69", Stop.lake, 0.0, 49.0, "-52.42-52.69"),
    (phone, "52.69", Stop.hut, 0.0, 49.0, "-52.62-52.49"),
    (wide_page, "52.65", Stop.lake, 0.0, 54.0, "-52.52-52.65"),
    (phone, "98.62", Stop.hut, 17.0, 49.0, "-52.62-98.42"),  // This is the room round its circle.
  )
  hand = Hand(width, "3.5.6.5.4-16.3.0-22.96-52.62-{hut}")

  // The hut swells under the mouse, which mustn't win it the lake's middle.
  if not hand.is_finger { hand.tab.hover("Move the hut") }
  test_tabs.wait(1s)

  (x, y) = middle(hand.tab, "Move the {stop.name}")
  hand.press((x, y + below))
  hand.move((x, y + below - rise))
  hand.lift()
  expect hand.tab.address().ends_with(ending)
}

const movable = [Stop.trailhead, Stop.lake, Stop.hut]

fn scatter(spread: F64, edit rng: random.Rng) -> F64 { spread * (2.0 * rng.float() - 1.0) }

test "among huddled markers, a press takes the circle that shows there, or else one that's near" {
  set_time_limit(5m)
  (width, radius, spread) = each((phone, 12.0, 7.0), (wide_page, 14.0, 4.0))
  is_zoomed = each(false, true)
  var rng = random.new(u64(each(0..2)))
  places = List.filled_by(3, _ => {
    Point.nearest(75.0 + scatter(spread, edit rng), 55.0 + scatter(spread, edit rng))
  })

  hand = Hand(width, link.write(Plan {
    route: Route { skips_hut: rng.below(2) == 0 },
    trailhead: places[0],
    lake: places[1],
    hut: places[2],
  }))

  if is_zoomed { hand.tab.click("Zoom in") }
  test_tabs.wait(1s)

  middles = Map.of(movable, stop => (stop, middle(hand.tab, "Move the {stop.name}")))
  for _ in 0..30 {
    around = middles[movable[rng.below(3)]]
    aim = (around.0 + scatter(radius + 2.0, edit rng), around.1 + scatter(radius + 2.0, edit rng))
    gaps = Map.of(movable, stop => {
      (stop, (middles[stop].0 - aim.0).hypot(middles[stop].1 - aim.1) - radius)
    })

    // The browser rounds a press to a pixel, so one that's right on an edge could go either way.
    if gaps.any((_, gap) => gap.abs() < 1.5) or gaps.all((_, gap) => gap > 5.5) { continue }

    // The one that has the focus is on top, and otherwise the last.
    showing = movable
      .filter(stop => gaps[stop] < 0.0)
      .max_by(stop => (hand.tab.is_focused("Move the {stop.name}"), Int(stop)))
    hand.press(aim)
    taken = movable.filter(stop => hand.tab.count(css(".marker-{stop.name} .held")) == 1)
    hand.lift()
    expect taken.size == 1
    if showing is some(stop) { expect taken == [stop] } else { expect gaps[taken[0]] < 8.5 }
    test_tabs.wait(1s)  // Two quick presses would zoom the map.
  }
}

test "after a damaged link, the map stays still for the first drag, and then the warning goes" {
  set_time_limit(2m)
  (width, distance) = each((phone, 25.0), (wide_page, 54.0))
  hand = Hand(width, "junk")
  map = hand.tab.bounding_box(css("#map"))
  expect hand.tab.count(css(".alert")) == 1

  (x, y) = middle(hand.tab, "Move the hut")
  hand.press((x, y))
  for share in [0.5, 1.0] {
    hand.move((x + share * distance, y))
    settle(hand.tab)
    expect hand.tab.bounding_box(css("#map")) == map
  }

  hand.lift()
  expect hand.tab.address() == "/?plan=3.5.6.5.4-16.3.0-22.96-52.62-108.62"
  expect hand.tab.count(css(".alert")) == 0
}

test "a canceled drag mends a damaged link, and the warning goes" {
  hand = Hand(wide_page, "junk")
  (x, y) = middle(hand.tab, "Move the hut")
  hand.press((x, y))
  hand.move((x + 54.0, y))
  expect hand.tab.count(css(".alert")) == 1
  hand.tab.press("escape")
  hand.lift()
  expect hand.tab.address() == "/?plan={first_mountain}"
  expect hand.tab.count(css(".alert")) == 0
}

fn plan_of(tab: BrowserTab) -> Plan { link.read(tab.address().cut('=').1 else "") else Plan {} }

fn inland(edit rng: random.Rng) -> Point { Point { x: 10 + rng.below(130), y: 10 + rng.below(90) } }

// These drags rewrap the totals, reorder the list of stops, and shorten or lengthen the page.
test "whatever a drag does to the page, the map stays still and the stop goes as the pointer does" {
  set_time_limit(5m)
  (width, height, scroll) =
    each((wide_page, 1_300, 2_000.0), (wide_page, 900, 0.0), (phone, 640, 150.0), (320, 640, 0.0))
  code = each(link.write(Plan { ending: :same_way }), "junk")
  hand = Hand(width, code)
  hand.tab.resize(width, height)
  hand.tab.scroll_by(css("h1"), 0.0, scroll)
  var rng = random.new(u64(width + code.size))
  for stop in movable {
    before = plan_of(hand.tab)
    from = before.place_of(stop) else panic("it can be moved")
    hand.press(middle(hand.tab, "Move the {stop.name}"))

    // A test's tab only applies `text-transform` while it measures, so at 320 pixels the page may
    // be held with its totals on fewer lines than were measured before the press.
    (start, map) = (middle(hand.tab, "Move the {stop.name}"), hand.tab.bounding_box(css("#map")))
    scale = map.width / 150.0
    always(
      () => hand.tab.bounding_box(css("#map")) == map,
      () => {
        // The first place is on a cliff.
        for to in [Point { x: 80, y: 42 }, inland(edit rng), inland(edit rng)] {
          hand.move((start.0 + scale * F64(to.x - from.x), start.1 + scale * F64(to.y - from.y)))
          settle(hand.tab)
          expect plan_of(hand.tab) == before.with_stop(stop, to)
        }
      },
    )

    hand.lift()
    expect hand.tab.count(css(".alert")) == 0
  }
}

test "a stop that's held doesn't move when the page scrolls under it" {
  hand = Hand(wide_page, "junk")
  (x, y) = middle(hand.tab, "Move the hut")
  hand.press((x, y))
  hand.tab.scroll_by("Move the hut", 0.0, 100.0)
  hand.move((x, y))
  hand.lift()
  expect middle(hand.tab, "Move the hut") == (x, y - 100.0)
  expect hand.tab.address() == "/?plan=junk" and hand.tab.count(css(".alert")) == 1
}

test "two fingers drag two stops, and the warning stays until both have let go" {
  tab = open_at(phone, "junk")
  (map, scale) = (css("#map"), 366.0 / 150.0)
  tab.finger_down(map, 52.0 * scale, 62.0 * scale, finger: 1)
  tab.finger_down(map, 98.0 * scale, 62.0 * scale, finger: 2)
  tab.finger_move(map, 40.0 * scale, 62.0 * scale, finger: 1)
  tab.finger_up(finger: 1)
  tab.finger_move(map, 110.0 * scale, 62.0 * scale, finger: 2)
  expect tab.count(css(".alert")) == 1
  tab.finger_up(finger: 2)
  expect tab.count(css(".alert")) == 0 and tab.address().ends_with("-40.62-110.62")
}
