// Pressing and dragging the squid, with a mouse or with fingers. site/test/desktop.py tries the
// mouse's other buttons, and the cursor.
import test_tabs { wait }
import ./helpers { canvas, figure, flipped, open_sea, press_right_arm }

with test_tabs

test "a press flips one arm, which stays out while it's held and then comes home" {
  tab = open_sea()
  press_right_arm(tab)
  wait(2s)
  expect flipped(tab) == 1
  tab.pointer_up()
  wait(2500ms)
  expect flipped(tab) == 1
  wait(600ms)
  expect flipped(tab) == 0
}

test "a quick poke only dents the rubber, and a press on the water does nothing" {
  tab = open_sea()
  press_right_arm(tab)
  wait(100ms)
  tab.pointer_up()
  tab.point_at(canvas, 20, 200)
  tab.pointer_down()
  wait(500ms)
  expect flipped(tab) == 0
}

test "a short drag leaves the cloak lopsided, and a long one turns it all" {
  tab = open_sea()
  press_right_arm(tab)
  tab.point_at(canvas, 300, 340)
  wait(800ms)
  expect flipped(tab) == 3
  tab.point_at(canvas, 300, 220)
  wait(500ms)
  expect flipped(tab) == 8
}

test "a drag counts by its length, whichever way it goes" {
  tab = open_sea()
  press_right_arm(tab)
  (x, y) = each((340.0, 380.0), (276.0, 412.0))
  tab.point_at(canvas, x, y)
  wait(800ms)
  expect flipped(tab) == 3
}

test "a flick follows through" {
  tab = open_sea()
  press_right_arm(tab)
  tab.point_at(canvas, 300, 200)
  tab.pointer_up()
  wait(600ms)
  expect flipped(tab) == 8
}

test "a drag that has come to rest stores no more once it's let go" {
  tab = open_sea()
  press_right_arm(tab)
  tab.point_at(canvas, 300, 200)
  wait(1s)
  stored = figure(tab, "stored")
  tab.pointer_up()
  wait(500ms)
  expect flipped(tab) == 8 and figure(tab, "stored") == stored
}

test "two fingers push at once, and an interrupted touch lets go" {
  tab = open_sea()
  tab.finger_down(canvas, 300, 380)
  tab.finger_down(canvas, 80, 380, finger: 2)
  wait(400ms)
  expect flipped(tab) == 2
  tab.cancel_touch()
  wait(1600ms)
  expect flipped(tab) == 0
}
