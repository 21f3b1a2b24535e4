import test_tabs
import ./browsing { open }

with test_tabs

test "Back takes back a nudge from the keyboard, and not the click before it" {
  tab = open("/")
  tab.click("Walk back the same way")
  clicked = tab.address()
  tab.press_in("Move the hut", "up")
  tab.back()
  expect tab.address() == clicked
}
