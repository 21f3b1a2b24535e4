import random
import test_tabs { BoundingBox, BrowserTab, css }
import ../browsing { click_and_settle, first_mountain, open, open_at, phone, settle, totals }

with test_tabs

const grade = "Steepest grade"

// Scrolls a control to the middle of the window, so that a finger has room all round it.
fn bring_up(tab: BrowserTab, control: Str) -> BoundingBox {
  tab.hover(control)
  tab.scroll_by(control, 0.0, tab.bounding_box(control).y - 450.0)
  tab.bounding_box(control)
}

// Puts a finger on a dial, this far along it, and returns that point of the dial.
fn touch(tab: BrowserTab, dial: Str, share: F64) -> (F64, F64) {
  size = bring_up(tab, dial)
  (x, y) = (8.0 + share * (size.width - 16.0), size.height / 2.0)
  tab.finger_down(dial, x, y)
  (x, y)
}

fn readings(tab: BrowserTab) -> List<Text> {
  tab.texts(css(".reading")) + tab.texts(css(".dial > :first-child")).map(dial => tab.value(dial))
}

test "each dial says how it's set, on the first mountain and at either end" {
  set_time_limit(2m)
  (dials, words) = each(
    ("5.6.5.4-16.3", "16%, if they help, alpine, ribbed, plenty, some"),
    ("0.0.0.0-16.0", "16%, don’t mind, foothill, smooth, none, none"),
    ("10.10.10.10-16.10", "16%, hate them, towering, deeply cut, all over, all over"),
  )
  expect open("/?plan=3.{dials}.0-22.96-52.62-98.62").texts(css(".reading")).join(", ") == words
}

test "another mountain changes the link's first number, and nothing else" {
  rest = "7.2.1.9-22.8.direct-summit.nohut.lake-20.90-50.60-100.60"
  tab = open("/?plan=miles-3.{rest}")
  tab.click("Another mountain")
  address = tab.address()
  (start, after) = address.cut('.')
  expect start.strip_prefix("/?plan=miles-")?.to_int() is some(seed) and seed != 3
  expect after == rest
}

test "a swipe up from the end of any dial scrolls the page, and gives Back nothing to undo" {
  set_time_limit(2m)
  tab = open_at(phone, first_mountain)
  tab.click("Back the same way")
  (address, before) = (tab.address(), readings(tab))
  expect before.size == 12 and before[0] == "16%"
  for dial in tab.texts(css(".dial > :first-child")) {
    (x, y) = touch(tab, dial, 1.0)
    top = tab.bounding_box(dial).y
    tab.finger_move(dial, x, y - 200.0)
    tab.finger_up()
    expect tab.bounding_box(dial).y < top - 100.0
    expect tab.address() == address and readings(tab) == before
  }

  tab.back()
  settle(tab)
  expect tab.is_checked("One way") and totals(tab).0 == "5.56 km"
}

test "a tap and a sideways slide each turn a dial, as one step for Back" {
  set_time_limit(2m)
  tab = open_at(phone, first_mountain)
  _ = touch(tab, grade, 1.0)
  tab.finger_up()
  settle(tab)
  expect readings(tab)[0] == "40%" and tab.value(grade) == "40" and totals(tab).0 == "2.76 km"
  tab.back()
  expect readings(tab)[0] == "16%" and tab.value(grade) == "16"

  (_, y) = touch(tab, grade, 10.0 / 34.0)
  tab.finger_move(grade, 0.0, y)
  settle(tab)
  expect readings(tab)[0] == "6%" and tab.value(grade) == "6" and totals(tab).0 == "4.74 km"
  tab.finger_up()
  expect readings(tab)[0] == "6%"
  tab.back()
  expect readings(tab)[0] == "16%" and tab.value(grade) == "16"
}

fn between(low: F64, high: F64, edit rng: random.Rng) -> F64 { low + (high - low) * rng.float() }

// The finger wavers as it lands, sets off up or down at a slant, and then veers to one side.
fn scroll_from(tab: BrowserTab, control: Str, edit rng: random.Rng) {
  size = bring_up(tab, control)
  x = between(4.0, size.width - 4.0, edit rng)
  y = between(4.0, size.height - 4.0, edit rng)
  rise = between(60.0, 150.0, edit rng) * if rng.below(3) == 0 { -1.0 } else { 1.0 }
  tab.finger_down(control, x, y)
  for (sway, up) in [(7.0, 0.0), (0.6 * rise, rise), (150.0, rise / 2.0)] {
    // The finger stays in the window, while the control scrolls.
    across = (size.x + x + between(-sway, sway, edit rng)).clamp(1.0, F64(phone - 1))
    down = max(size.y + y - up, 1.0)
    tab.finger_move(control, across - size.x, down - tab.bounding_box(control).y)
  }

  tab.finger_up()
}

test "no scroll changes the plan, whichever control it starts on, and the dials still work" {
  set_time_limit(5m)
  var rng = random.new(u64(each(0..3)))
  tab = open_at(phone, first_mountain)
  click_and_settle(tab, "Back the same way")
  (address, before) = (tab.address(), readings(tab))
  dials = tab.texts(css(".dial > :first-child"))
  others: List<Text> = [
    "Miles",
    "Visit the hut",
    "One way",
    "Another mountain",
    "Place along the walk",
  ]
  always(
    () => tab.address() == address,
    () => {
      for control in dials + others + dials {
        scroll_from(tab, control, edit rng)
        expect readings(tab) == before
      }
    },
  )

  tab.back()
  expect tab.is_checked("One way")

  scroll_from(tab, grade, edit rng)
  tab.press_in(grade, "right")
  expect readings(tab)[0] == "17%"

  scroll_from(tab, grade, edit rng)
  size = tab.bounding_box(grade)
  tab.point_at(grade, size.width - 4.0, size.height / 2.0)
  tab.pointer_down()
  expect readings(tab)[0] == "40%"
  tab.point_at(grade, 0.0, -100.0)
  expect readings(tab)[0] == "6%"
}

test "a swipe at exactly 45 degrees scrolls the page, though the slider takes it for a slide" {
  tab = open_at(phone, first_mountain)
  (address, before, top) = (tab.address(), readings(tab), tab.bounding_box(grade).y)
  tab.finger_down(grade, 160.0, 12.0)
  tab.finger_move(grade, 0.0, -148.0)
  tab.finger_up()
  expect tab.bounding_box(grade).y < top and tab.address() == address and readings(tab) == before
}

test "a slide that's interrupted puts the dial back" {
  tab = open_at(phone, first_mountain)
  (_, y) = touch(tab, grade, 0.5)
  tab.finger_move(grade, 0.0, y)
  expect readings(tab)[0] == "6%"
  tab.cancel_touch()
  expect readings(tab)[0] == "16%" and tab.value(grade) == "16"
  tab.press_in(grade, "right")
  expect readings(tab)[0] == "17%"
}
