// The keys that push the squid: the digits, Space and Shift, and Command, which lets go of them.
// site/test/desktop.py tries the number pad.
import test_tabs { css, role, wait }
import ./helpers {
  canvas, expect_first_snap, figure, flipped, flipped_seats, hint, open_sea, press_right_arm,
}

with test_tabs

test "a digit flips an arm, unless there's no such arm or it's the browser's shortcut" {
  tab = open_sea()
  for key in ["0", "9", "ctrl+4", "8"] { tab.press(key) }
  wait(400ms)
  expect flipped(tab) == 1
}

test "a tapped key finishes its press, whatever shortcut comes next" {
  tab = open_sea()
  tab.press("1")
  for key in ["meta+k", "ctrl+1", "alt+1"] { tab.press(key) }
  wait(400ms)
  expect flipped(tab) == 1
}

test "Space still pushes the head after a click on the dial" {
  tab = open_sea()
  tab.click("Arm 2, normal")
  tab.press("space")
  wait(400ms)
  expect flipped(tab) == 8
}

test "Space holds a dial button until it's let go, even if the focus has moved to Mute" {
  set_time_limit(120s)
  tab = open_sea()
  for _ in 0..9 { tab.press("tab") }
  expect tab.is_focused("All arms")
  tab.key_down("space")
  wait(3300ms)
  expect figure(tab, "stored") == ["4.00 J"]
  tab.press("tab")
  expect tab.is_focused(role(:button, "Mute"))
  tab.key_up("space")
  expect_first_snap(tab, 4400ms)
  expect figure(tab, "pop")[1] == "3.60 J of 4.00 J released"
  expect tab.is_visible(role(:button, "Mute"))
}

test "Space holds what it began on, wherever the focus goes, and its release clicks nothing" {
  set_time_limit(240s)
  tab = open_sea(frames_a_second: 5)
  (start, arms) = each((none, "12345678"), (some("Arm 7, normal"), "7"))
  if start is some(button) { tab.focus(button) }
  tab.key_down("space")
  wait(400ms)
  tab.focus(
    each(css(".seat:nth-child(7) button"), css(".seat:nth-child(2) button"), "Mute", "Help")
  )
  tab.key_repeat("space")
  before = figure(tab, "stored")
  wait(400ms)
  stored = figure(tab, "stored")
  expect flipped_seats(tab).join("") == arms and stored > before
  tab.key_up("space")
  wait(400ms)
  expect figure(tab, "stored") == stored
  expect tab.is_visible(role(:button, "Mute")) and not tab.is_visible(role(:dialog, "How to play"))
}

test "Space clicks Mute and Help, and pushes nothing there" {
  tab = open_sea(frames_a_second: 5)
  tab.press_in("Mute", "space")
  wait(400ms)
  expect tab.is_visible(role(:button, "Unmute")) and flipped(tab) == 0
  tab.press_in("Help", "space")
  expect tab.is_visible(role(:dialog, "How to play"))
}

test "a key is told to hold Shift, which starts a rush" {
  tab = open_sea()
  tab.key_down("3")
  wait(1s)
  expect flipped_seats(tab) == ["3"]
  expect hint(tab) == "The next arms are straining. Hold Shift, and they'll follow."
  tab.key_down("shift")
  wait(1s)
  expect flipped(tab) == 8 and figure(tab, "flashes") == ["8"]
}

test "Shift alone pushes nothing, and a key that comes after it starts a rush" {
  tab = open_sea()
  tab.key_down("shift")
  wait(1s)
  expect figure(tab, "flashes") == ["0"] and hint(tab).starts_with("Grab an arm")
  tab.key_down("3")
  wait(1s)
  expect flipped(tab) == 8
}

test "letting go of Shift returns a key to a plain press" {
  tab = open_sea(frames_a_second: 5)
  tab.key_down("shift")
  tab.key_down("3")
  tab.key_up("shift")
  wait(800ms)
  expect flipped(tab) == 1
}

test "Shift doesn't change the mouse's push" {
  tab = open_sea(frames_a_second: 5)
  tab.key_down("shift")
  press_right_arm(tab)
  wait(800ms)
  expect flipped(tab) == 1
}

test "Command lets go of a held key, since a Mac would never report its release" {
  tab = open_sea()
  tab.key_down("1")
  wait(300ms)
  expect flipped(tab) == 1
  tab.press("meta+k")
  wait(1500ms)
  expect flipped(tab) == 0
}

test "Command doesn't let go of the mouse" {
  tab = open_sea()
  press_right_arm(tab)
  wait(300ms)
  tab.press("meta+k")
  wait(1500ms)
  expect flipped(tab) == 1
}

test "no key ends a hold by a finger, on the squid or on the dial" {
  tab = open_sea()
  tab.finger_down(canvas, 300, 380)
  tab.finger_down("Arm 7, normal", 10, 10, finger: 2)
  for key in ["meta+k", "meta+3", "ctrl+7", "alt+space", "shift", "escape", "tab"] {
    tab.press(key)
  }

  wait(2s)
  expect flipped_seats(tab) == ["3", "7"]
}
