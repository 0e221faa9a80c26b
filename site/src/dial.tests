// The dial, which shows the eight arms and pushes them.
import test_tabs { css, role, wait }
import ./helpers {
  figure, flipped, flipped_seats, gauge, hint, open_sea, rubber_button, rubber_label,
}

with test_tabs

test "the dial has arms 1 to 4 on the right, as the squid does" {
  tab = open_sea()
  middle = tab.bounding_box(css(".hub"))
  for number in 1..=8 {
    seat = tab.bounding_box("Arm {number}, normal")
    expect (seat.x + seat.width / 2 > middle.x + middle.width / 2) == (number <= 4)
  }
}

test "a click on the dial flips that arm, and shows the strain on its neighbors" {
  tab = open_sea()
  tab.click("Arm 2, normal")
  wait(500ms)
  expect flipped_seats(tab) == ["2"] and tab.is_visible(role(:button, "Arm 2, flipped"))

  // Each feels a pull of 170, against a stiffness of 400 or 425.
  expect gauge(tab, 1) == "height: 42%;" and gauge(tab, 3) == "height: 40%;"
  wait(2s)
  expect figure(tab, "pop")[1] == "0.18 J of 0.20 J released" and figure(tab, "flashes") == ["2"]
  expect hint(tab).ends_with("Pop just arm 6 or 7 to turn toward it.")
}

test "pushing a flipped arm again makes no second flash" {
  tab = open_sea()
  tab.double_click("Arm 5, normal")
  wait(400ms)
  tab.click("Arm 5, flipped")
  wait(400ms)
  expect flipped(tab) == 1 and figure(tab, "flashes") == ["1"]
}

test "a hold on the dial ends when it's let go, and its click adds no tap" {
  tab = open_sea()
  tab.hover("Arm 5, normal")
  tab.pointer_down()
  wait(500ms)
  stored = figure(tab, "stored")
  tab.pointer_up()
  wait(400ms)
  expect flipped(tab) == 1 and figure(tab, "stored") == stored
}

test "a hold on the dial follows the mouse over another button, and ends there with no click" {
  tab = open_sea(frames_a_second: 5)
  tab.hover("Arm 5, normal")
  tab.pointer_down()
  tab.point_at(rubber_button, 20, 20)
  wait(1s)
  stored = figure(tab, "stored")
  tab.pointer_up()
  wait(400ms)
  expect flipped(tab) == 8 and figure(tab, "stored") == stored and rubber_label(tab) == "Classic"
}

test "the keyboard works a dial button that has the focus" {
  tab = open_sea()
  tab.press_in("Arm 7, normal", each("enter", "space"))
  wait(400ms)
  expect flipped_seats(tab) == ["7"]
}

test "Enter only taps a dial button, however long it's down" {
  tab = open_sea(frames_a_second: 5)
  tab.focus("Arm 7, normal")
  tab.key_down("enter")
  wait(1s)
  expect figure(tab, "stored") == ["0.20 J"]
}
