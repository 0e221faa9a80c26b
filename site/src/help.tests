// What the help says, and opening and closing it.
import test_tabs { css, role, wait }
import ./helpers { open_sea }

with test_tabs

test "the help opens at its title in any window, and the keyboard can close it" {
  set_time_limit(240s)
  tab = open_sea(frames_a_second: 5)
  (width, height) = each((667, 340), (320, 568), (1280, 720))
  tab.resize(width, height)
  if each(true, false) { tab.click("Help") } else { tab.press_in("Help", "enter") }
  wait(400ms)
  expect tab.bounding_box(css(".help h2")).y > tab.bounding_box(css(".help")).y
  tab.press("tab")
  tab.press("enter")
  expect not tab.is_visible(role(:dialog, "How to play"))
}

test "the help mentions Shift, R and P" {
  tab = open_sea()
  tab.click("Help")
  expect tab.texts(css(".help kbd")) == ["1", "8", "Space", "Shift", "R", "P"]
}

test "the help gives the longest hold of the rubber in use" {
  tab = open_sea(frames_a_second: 5)
  for time in ["three seconds", "one second"] {
    tab.click("Help")
    expect tab.has_text(css(".help"), "The longer you hold, up to {time}, the")
    tab.press("escape")
    tab.press("r")
  }
}
