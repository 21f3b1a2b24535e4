import test_tabs { css }
import ./browsing { click_and_settle, open, settle, totals, turn }

with test_tabs

test "the page opens on a map with three trails, which regrow when the grade changes" {
  tab = open("/")
  expect tab.count(css(".trail")) == 3
  before = tab.attribute(css(".trail[data-to=summit]"), "d")
  turn(tab, "Steepest grade", 30)
  expect tab.attribute(css(".trail[data-to=summit]"), "d") != before
}

test "the walk in README.md goes as it's shown there" {
  set_time_limit(2m)
  tab = open("/")
  expect tab.texts(css(".totals dd")) is ["5.56 km", _, _, "17"]
  turn(tab, "Steepest grade", 8)
  expect tab.texts(css(".totals dd")) is ["22.59 km", _, _, "112"]
  click_and_settle(tab, "Visit the hut")
  expect totals(tab).0 == "11.87 km"
  click_and_settle(tab, "Back the direct way")
  expect totals(tab).0 == "23.96 km"
}

test "each dial changes the map, and the change survives a reload" {
  set_time_limit(2m)
  dial = each("Steepest grade", "Sharp turns", "Height", "Ridges", "Cliffs", "Loose rock")
  tab = open("/")
  before = tab.texts(css(".totals"))
  turn(tab, dial, 9)
  after = tab.texts(css(".totals"))
  expect after != before
    and tab.address().replace("-", ".").split('.').list().count(part => part == "9") == 1

  tab.reload()
  settle(tab)
  expect tab.value(dial) == "9" and tab.texts(css(".totals")) == after
}

test "a flurry of changes ends on the map for the last of them" {
  tab = open("/")
  for grade in ["30", "12", "22"] { tab.type("Steepest grade", grade) }
  turn(tab, "Cliffs", 2)
  expect tab.value("Steepest grade") == "22"
  expect tab.screen() == open(tab.address()).screen()
}

test "Back returns from another mountain to the one before, whether it was clicked or keyed" {
  tab = open("/")
  first = tab.texts(css(".marker-summit"))
  click_and_settle(tab, "Another mountain")
  second = tab.texts(css(".marker-summit"))
  tab.press_in("Another mountain", "enter")
  settle(tab)
  expect second != first and tab.texts(css(".marker-summit")) != second

  for earlier in [second, first] {
    tab.back()
    settle(tab)
    expect tab.texts(css(".marker-summit")) == earlier
  }
}

test "the copied link is a whole address, with the walk in it" {
  tab = open("/")
  turn(tab, "Ridges", 2)
  tab.click("Copy a link to this walk")
  expect tab.is_visible("The link is copied.")
  copied = tab.copied() else ""
  expect copied.starts_with("http") and copied.ends_with(tab.address())
  expect copied.split('/').list() is [_, "", site, _] and site != ""
}

test "a damaged link is explained, until the next change replaces it" {
  tab = open("/?plan=1.5.6")
  expect tab.count(css(".alert")) == 1 and tab.count(css(".trail")) == 3
  turn(tab, "Ridges", 2)
  expect tab.count(css(".alert")) == 0
}

test "the page fits the window, and the map fills its frame" {
  tab = open("/")
  tab.resize(each(360, 800, 1130), 800)
  expect not tab.overflows_horizontally(css("html"))
  expect tab.bounding_box(css("#map")).width == tab.bounding_box(css(".map")).width
}

test "on a phone, her walk is straight under the map, and both fit on one screen" {
  set_time_limit(2m)
  tab = open("/")
  tab.resize(each(320, 390), 640)
  (map, walk) = (tab.bounding_box(css(".map")), tab.bounding_box(css(".walk")))
  expect 0.0 <= walk.y - (map.y + map.height) <= 16.0 and walk.y + walk.height - map.y < 640.0
  expect tab.bounding_box(css(".profile")).y > walk.y + walk.height
  expect not tab.overflows_horizontally(css("html"))
}

test "the page survives being poked at" {
  set_time_limit(3m)
  open("/").run_random_steps(40)
}
