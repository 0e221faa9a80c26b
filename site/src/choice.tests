// Choosing a rubber, by its button or with R.
import test_tabs { wait }
import ./helpers {
  best, canvas, expect_first_snap, figure, flipped, hint, open_sea, read_logbook, rubber_button,
  rubber_label,
}

with test_tabs

test "a choice in the middle of a hold waits for the squid to stop, and a second cancels it" {
  set_time_limit(240s)
  (presses, waiting, final) = each((1, "Classic, then Quick", "Quick"), (2, "Classic", "Classic"))
  tab = open_sea()
  tab.key_down("space")
  wait(1s)
  for _ in 0..presses { tab.press("r") }
  expect rubber_label(tab) == waiting
  wait(2300ms)
  tab.key_up("space")
  expect_first_snap(tab, 4400ms)
  wait(2s)
  expect hint(tab) == "Pop!" and rubber_label(tab) == waiting
  wait(1s)
  expect rubber_label(tab) == final and figure(tab, "flashes") == ["16"]
  expect figure(tab, "pop") == ["4.0 m", "3.60 J of 4.00 J released"]
  expect best(tab) == if presses == 1 { "Best none yet" } else { "New best 4.0 m" }
  expect read_logbook(tab, "dd") == ["4.0 m", "none yet", "none yet"]
}

test "a choice and a push within one frame count in the order that they came" {
  (keys, label, stored) =
    each((["r", "5"], "Quick", "0.10 J"), (["5", "r"], "Classic, then Quick", "0.20 J"))
  tab = open_sea(frames_a_second: 5)
  for key in keys { tab.press(key) }
  wait(400ms)
  expect rubber_label(tab) == label and figure(tab, "stored") == [stored]
}

test "holding R chooses once, with or without Shift, and the browser's shortcuts don't choose" {
  tab = open_sea(frames_a_second: 5)
  tab.key_down("r")
  for _ in 0..3 { tab.key_repeat("r") }
  tab.key_up("r")
  for key in ["ctrl+r", "meta+r", "alt+r"] {
    expect rubber_label(tab) == "Quick"
    tab.press(key)
  }

  expect rubber_label(tab) == "Quick"
  tab.press("shift+r")
  expect rubber_label(tab) == "Classic"
}

type Way = click | tap | enter | space | bare_click

test "every way of pressing the button chooses once, and pushes nothing" {
  set_time_limit(120s)
  tab = open_sea(frames_a_second: 5)
  for way in Way.all {
    for label in ["Quick", "Classic"] {
      match way {
        :click => tab.click(rubber_button)
        :tap => tab.tap(rubber_button)
        :enter => tab.press_in(rubber_button, "enter")
        :space => tab.press_in(rubber_button, "space")
        :bare_click => tab.fire_event(rubber_button, "click")
      }

      wait(400ms)
      expect rubber_label(tab) == label and figure(tab, "flashes") == ["0"]
    }
  }
}

test "a second finger can choose, and the first goes on holding the squid" {
  tab = open_sea(frames_a_second: 5)
  tab.finger_down(canvas, 300, 380)
  wait(400ms)
  tab.finger_down(rubber_button, 20, 20, finger: 2)
  tab.finger_up(finger: 2)
  wait(2s)
  expect rubber_label(tab) == "Classic, then Quick" and flipped(tab) == 1
}

test "a finger that slides off the button chooses nothing" {
  tab = open_sea(frames_a_second: 5)
  tab.finger_down(rubber_button, 20, 20)
  tab.finger_move(rubber_button, 20, 120)
  tab.finger_up()
  expect rubber_label(tab) == "Classic"
}
