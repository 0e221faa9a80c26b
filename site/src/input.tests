// Letting go of the squid as the page is left, or as the help or the logbook opens.
import test_tabs { role, wait }
import ./helpers { flipped, open_sea, rubber_label }

with test_tabs

test "Space pushes every arm, and leaving the tab lets go of it" {
  tab = open_sea()
  tab.key_down("space")
  wait(400ms)
  expect flipped(tab) == 8
  tab.hide()
  tab.show()
  wait(2s)
  expect flipped(tab) == 0
}

test "the help lets go of a held key, and the keys work again once it's closed" {
  tab = open_sea()
  tab.key_down("1")
  wait(300ms)
  tab.click("Help")
  expect tab.is_visible(role(:dialog, "How to play"))
  tab.key_down("2")
  wait(1500ms)
  expect flipped(tab) == 0
  tab.click("Back to the squid")
  tab.press("space")
  wait(400ms)
  expect flipped(tab) == 8 and not tab.is_visible(role(:dialog, "How to play"))
}

test "the logbook lets go of a held key, and R does nothing until it's closed" {
  tab = open_sea(frames_a_second: 5)
  tab.key_down("1")
  wait(400ms)
  expect flipped(tab) == 1
  tab.tap(role(:button, "Logbook"))
  tab.press("r")
  wait(1600ms)
  tab.press("escape")
  expect flipped(tab) == 0 and rubber_label(tab) == "Classic"
}
