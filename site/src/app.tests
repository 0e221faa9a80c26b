// Whole pops, as the words and the figures tell them. Each other subject has a file of its own.
import test_tabs { css, wait }
import ./helpers { expect_first_snap, figure, flipped, gauge, hint, hold_space, open_sea }

with test_tabs

test "the words and figures follow a full pop from start to finish" {
  set_time_limit(120s)
  tab = open_sea()
  expect hint(tab).starts_with("Grab an arm") and figure(tab, "pop") == ["none yet"]
  tab.key_down("space")
  wait(1s)
  expect hint(tab).starts_with("Inside out!") and figure(tab, "flashes") == ["8"]
  wait(2400ms)
  expect hint(tab).ends_with("Let go!") and figure(tab, "stored") == ["4.00 J"]
  expect tab.attribute(css(".bar span"), "style") == "width: 100%;"
  expect gauge(tab, 1) == "height: 100%;"

  tab.key_up("space")
  wait(4200ms)
  expect hint(tab).ends_with("Wait for it…") and flipped(tab) == 8
  wait(400ms)
  expect hint(tab) == "Pop!" and figure(tab, "stored") == ["0.00 J"]
  wait(3s)

  // Adding up the glide of 3.6 J tick by tick gives 3.96 m.
  expect figure(tab, "pop") == ["4.0 m", "3.60 J of 4.00 J released"]
  expect figure(tab, "flashes") == ["16"]
}

test "a pop in the middle of a glide is added to the figure, and one from rest starts afresh" {
  set_time_limit(120s)
  tab = open_sea()
  hold_space(tab, 3300ms)
  expect_first_snap(tab, 4400ms)
  wait(100ms)
  tab.press("1")
  wait(4s)
  expect figure(tab, "pop") == ["4.2 m", "3.78 J of 4.20 J released"]
  expect tab.texts(css(".pop dt")) == ["Last 2 pops"]
  tab.press("1")
  wait(2500ms)
  expect figure(tab, "pop") == ["0.3 m", "0.18 J of 0.20 J released"]
  expect tab.texts(css(".pop dt")) == ["Last pop"]
}
