import test_tabs { BoundingBox, BrowserTab, css, role, wait }
import ./helpers {
  canvas, figure, flipped, flipped_seats, meet_first_animal, open_sea, press_right_arm,
  rubber_button, rubber_label,
}

with test_tabs

test "a press flips one arm, which stays out while it's held and then comes home" {
  tab = open_sea()
  press_right_arm(tab)
  wait(2s)
  expect flipped(tab) == 1
  tab.pointer_up()
  wait(2500ms)
  expect flipped(tab) == 1
  wait(600ms)
  expect flipped(tab) == 0
}

test "a quick poke only dents the rubber, and a press on the water does nothing" {
  tab = open_sea()
  press_right_arm(tab)
  wait(100ms)
  tab.pointer_up()
  tab.point_at(canvas, 20, 200)
  tab.pointer_down()
  wait(500ms)
  expect flipped(tab) == 0
}

test "a short drag leaves the cloak lopsided, and a long one turns it all" {
  tab = open_sea()
  press_right_arm(tab)
  tab.point_at(canvas, 300, 340)
  wait(800ms)
  expect flipped(tab) == 3
  tab.point_at(canvas, 300, 220)
  wait(500ms)
  expect flipped(tab) == 8
}

test "a drag counts by its length, whichever way it goes" {
  tab = open_sea()
  press_right_arm(tab)
  (x, y) = each((340.0, 380.0), (276.0, 412.0))
  tab.point_at(canvas, x, y)
  wait(800ms)
  expect flipped(tab) == 3
}

test "a flick follows through" {
  tab = open_sea()
  press_right_arm(tab)
  tab.point_at(canvas, 300, 200)
  tab.pointer_up()
  wait(600ms)
  expect flipped(tab) == 8
}

test "a drag that has come to rest stores no more once it's let go" {
  tab = open_sea()
  press_right_arm(tab)
  tab.point_at(canvas, 300, 200)
  wait(1s)
  stored = figure(tab, "stored")
  tab.pointer_up()
  wait(500ms)
  expect flipped(tab) == 8 and figure(tab, "stored") == stored
}

test "two fingers push at once, and an interrupted touch lets go" {
  tab = open_sea()
  tab.finger_down(canvas, 300, 380)
  tab.finger_down(canvas, 80, 380, finger: 2)
  wait(400ms)
  expect flipped(tab) == 2
  tab.cancel_touch()
  wait(1600ms)
  expect flipped(tab) == 0
}

test "Space pushes every arm, and leaving the tab lets go of it" {
  tab = open_sea()
  tab.key_down("space")
  wait(400ms)
  expect flipped(tab) == 8
  tab.hide()
  tab.show()
  wait(2s)
  expect flipped(tab) == 0
}

test "a digit flips an arm, unless there's no such arm or it's the browser's shortcut" {
  tab = open_sea()
  for key in ["0", "9", "ctrl+4", "8"] { tab.press(key) }
  wait(400ms)
  expect flipped(tab) == 1
}

test "the help lets go of a held key, and the keys work again once it's closed" {
  tab = open_sea()
  tab.key_down("1")
  wait(300ms)
  tab.click("Help")
  expect tab.is_visible(role(:dialog, "How to play"))
  tab.key_down("2")
  wait(1500ms)
  expect flipped(tab) == 0
  tab.click("Back to the squid")
  tab.press("space")
  wait(400ms)
  expect flipped(tab) == 8 and not tab.is_visible(role(:dialog, "How to play"))
}

test "muting lasts through a reload, and a flipped cloak doesn't" {
  tab = open_sea()
  tab.press("space")
  wait(300ms)
  tab.click(role(:button, "Mute"))
  tab.reload()
  expect tab.is_visible(role(:button, "Unmute"))
  expect flipped(tab) == 0 and tab.stored_keys(:local) == ["sound"]
}

const overlays = css("hgroup, .hint, .figures, .dial, .tools, .pop-now")

fn expect_fit(tab: BrowserTab, width: Int, height: Int) {
  tab.resize(width, height)
  boxes = tab.bounding_boxes(overlays)
  expect boxes.size == 6
  for index, box in boxes {
    expect 0 <= box.x <= F64(width) - box.width and 0 <= box.y <= F64(height) - box.height
    expect not boxes[..index].any(other => other.overlaps(box))
  }

  // The hint has room for a few words on each line.
  expect tab.bounding_box(css(".hint")).width >= 180
}

test "nothing overlaps or leaves a window of any shape, at first or with the longest words" {
  set_time_limit(120s)
  tab = open_sea(frames_a_second: 5)
  if each(false, true) {
    meet_first_animal(tab)
    expect tab.has_text(css(".hint"), "An alarm jelly!")
  }

  for width in [320, 400, 480, 560, 568, 667, 770, 1280] {
    for height in [280, 320, 340, 490, 568, 720] { expect_fit(tab, width, height) }
  }

  expect_fit(tab, 320, 256)
}

test "on a small phone, the longest figures and choice fit, and nothing covers the resting squid" {
  set_time_limit(240s)
  tab = open_sea(frames_a_second: 5)
  tab.press("r")
  for _ in 0..14 {
    tab.press("space")
    wait(1s)
  }

  tab.press("r")
  wait(400ms)
  expect rubber_label(tab) == "Quick, then Classic"
  expect figure(tab, "pop")[1] == "10.29 J of 11.52 J released"
  expect_fit(tab, 320, 568)
  expect not tab.overflows_horizontally(rubber_button) and not tab.overflows_horizontally(css("h1"))

  // At rest it reaches from the top of its head to the tips of its arms, as read from a screenshot.
  squid = BoundingBox { x: 45, y: 124, width: 230, height: 282 }
  parts = tab.bounding_boxes(overlays)
  expect not parts.any(box => box.overlaps(squid))
}

test "Command lets go of a held key, since a Mac would never report its release" {
  tab = open_sea()
  tab.key_down("1")
  wait(300ms)
  expect flipped(tab) == 1
  tab.press("meta+k")
  wait(1500ms)
  expect flipped(tab) == 0
}

test "Command doesn't let go of the mouse" {
  tab = open_sea()
  press_right_arm(tab)
  wait(300ms)
  tab.press("meta+k")
  wait(1500ms)
  expect flipped(tab) == 1
}

test "no key ends a hold by a finger, on the squid or on the dial" {
  tab = open_sea()
  tab.finger_down(canvas, 300, 380)
  tab.finger_down("Arm 7, normal", 10, 10, finger: 2)
  for key in ["meta+k", "meta+3", "ctrl+7", "alt+space", "shift", "escape", "tab"] {
    tab.press(key)
  }

  wait(2s)
  expect flipped_seats(tab) == ["3", "7"]
}

test "a tapped key finishes its press, whatever shortcut comes next" {
  tab = open_sea()
  tab.press("1")
  for key in ["meta+k", "ctrl+1", "alt+1"] { tab.press(key) }
  wait(400ms)
  expect flipped(tab) == 1
}

test "the help opens at its title in any window, and the keyboard can close it" {
  set_time_limit(240s)
  tab = open_sea(frames_a_second: 5)
  (width, height) = each((667, 340), (320, 568), (1280, 720))
  tab.resize(width, height)
  if each(true, false) { tab.click("Help") } else { tab.press_in("Help", "enter") }
  wait(400ms)
  expect tab.bounding_box(css(".help h2")).y > tab.bounding_box(css(".help")).y
  tab.press("tab")
  tab.press("enter")
  expect not tab.is_visible(role(:dialog, "How to play"))
}

test "letting go of Shift returns a key to a plain press" {
  tab = open_sea(frames_a_second: 5)
  tab.key_down("shift")
  tab.key_down("3")
  tab.key_up("shift")
  wait(800ms)
  expect flipped(tab) == 1
}

test "Shift doesn't change the mouse's push" {
  tab = open_sea(frames_a_second: 5)
  tab.key_down("shift")
  press_right_arm(tab)
  wait(800ms)
  expect flipped(tab) == 1
}

test "the help mentions Shift, R and P" {
  tab = open_sea()
  tab.click("Help")
  expect tab.texts(css(".help kbd")) == ["1", "8", "Space", "Shift", "R", "P"]
}
