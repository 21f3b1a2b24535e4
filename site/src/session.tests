import test_tabs { css }
import ./browsing { open, open_plan }

with test_tabs

test "Back takes back a nudge from the keyboard, and not the click before it" {
  tab = open("/")
  tab.click("Back the same way")
  clicked = tab.address()
  tab.press_in("Move the hut", "up")
  tab.back()
  expect tab.address() == clicked
}

test "from the keyboard, Back takes back one press of a button, or one run of a dial or a stop" {
  set_time_limit(3m)
  tab = open_plan(Plan { grade: 6 })
  var changes: List<(Text, Text)> = [(css(".notice:last-child button"), "enter")]
  for dial in tab.texts(css(".dial > :first-child")) { changes.push((dial, "right right")) }
  for stop in ["trailhead", "lake", "hut"] { changes.push(("Move the {stop}", "up shift+left")) }
  for button in ["Visit the hut", "Another mountain"] {
    for _ in 0..2 { changes.push((button, "space")) }
  }

  for ending in ["Back the same way", "Back the direct way", "One way"] {
    changes.push((ending, "space"))
  }

  var history = List<Text>()
  for (control, keys) in changes {
    history.push(tab.address())
    for key in keys.split(' ') { tab.press_in(control, key) }
    expect history.last() != tab.address()
  }

  for earlier in reverse history {
    tab.back()
    expect tab.address() == earlier
  }
}
