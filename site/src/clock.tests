// How the page's time follows the screen's frames.
import test_tabs { wait }
import ./helpers { figure, flipped, open_sea }

with test_tabs

test "the toy keeps the same time on a slow screen and on a fast one" {
  set_time_limit(120s)
  tab = open_sea(frames_a_second: each(5, 120))
  tab.key_down("space")
  wait(400ms)

  // The arms turn out with 1.6 J, after 17.5 ticks on average, and then gain 8 mJ a tick.
  expect figure(tab, "stored") == ["1.78 J"]
}

test "a stalled frame counts as a quarter of a second, so no flash ends unseen" {
  tab = open_sea(frames_a_second: 1)
  wait(800ms)
  tab.key_down("space")
  wait(1s)
  expect figure(tab, "stored") == ["1.66 J"]
  wait(1s)
  expect figure(tab, "stored") == ["1.86 J"]
}

test "time stops while the tab is hidden" {
  tab = open_sea()
  tab.press("space")
  wait(1500ms)

  // The pop is between 100 and 200 ms away.
  tab.hide()
  wait(each(200ms, 1m))
  tab.show()
  wait(100ms)
  expect flipped(tab) == 8
  wait(100ms)
  expect flipped(tab) == 0
}
