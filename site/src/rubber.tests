// Popping in Quick and in Tough, on the page.
import test_tabs { css, wait }
import ./helpers {
  all_met, best, choose_tough, expect_first_snap, figure, flipped, flipped_seats, hint, hold_space,
  open_sea, rubber_label,
}

with test_tabs

test "Quick is full after 1.3 s, and pops 1.6 s later" {
  set_time_limit(120s)
  tab = open_sea()
  expect rubber_label(tab) == "Classic"
  tab.press("r")
  expect rubber_label(tab) == "Quick"
  hold_space(tab, 1300ms)
  expect figure(tab, "stored") == ["1.60 J"] and hint(tab) == "That's all it can store. Let go!"
  expect tab.attribute(css(".bar span"), "style") == "width: 100%;"
  expect_first_snap(tab, 1600ms)
  wait(2s)
  expect figure(tab, "pop") == ["2.1 m", "1.44 J of 1.60 J released"]
  expect figure(tab, "flashes") == ["16"]
}

test "with all five met, Tough is full after 4.3 s, and pops 6 s later" {
  set_time_limit(240s)
  tab = open_sea(logbook: all_met)
  choose_tough(tab)
  expect rubber_label(tab) == "Tough"
  hold_space(tab, 4300ms)
  expect figure(tab, "stored") == ["6.40 J"] and hint(tab).ends_with("Let go!")
  expect tab.attribute(css(".bar span"), "style") == "width: 100%;"
  expect_first_snap(tab, 6s)
  wait(3500ms)
  expect best(tab) == "New best 5.3 m"
  expect figure(tab, "pop") == ["5.3 m", "5.76 J of 6.40 J released"]
  expect hint(tab).starts_with("An alarm jelly!") and figure(tab, "met") == ["5 of 5"]
  expect tab.count(css(".toast")) == 0
}

test "in Tough, a tap flips just the stiffest arm, and Shift flips all eight" {
  set_time_limit(120s)
  tab = open_sea(frames_a_second: 5, logbook: all_met)
  choose_tough(tab)
  tab.reload()
  expect rubber_label(tab) == "Tough"
  tab.press("5")
  wait(600ms)
  expect flipped_seats(tab) == ["5"]
  wait(3s)
  expect figure(tab, "pop")[1] == "0.36 J of 0.40 J released"
  tab.key_down("shift")
  tab.key_down("3")
  wait(1s)
  expect flipped(tab) == 8
}
