import test_tabs { BrowserTab, css, role, wait }
import ./helpers { canvas, expect_first_snap, figure, flipped, flipped_seats, hint, hold_space, open_sea }

with test_tabs

fn gauge(tab: BrowserTab, number: Int) -> Text? {
  tab.attribute(css(".seat:nth-child({number}) .gauge"), "style")
}

test "the words and figures follow a full pop from start to finish" {
  set_time_limit(120s)
  tab = open_sea()
  expect hint(tab).starts_with("Grab an arm") and figure(tab, "pop") == ["none yet"]
  tab.key_down("space")
  wait(1s)
  expect hint(tab).starts_with("Inside out!") and figure(tab, "flashes") == ["8"]
  wait(2400ms)
  expect hint(tab).ends_with("Let go!") and figure(tab, "stored") == ["4.00 J"]
  expect tab.attribute(css(".bar span"), "style") == "width: 100%;"
  expect gauge(tab, 1) == "height: 100%;"

  tab.key_up("space")
  wait(4200ms)
  expect hint(tab).ends_with("Wait for it…") and flipped(tab) == 8
  wait(400ms)
  expect hint(tab) == "Pop!" and figure(tab, "stored") == ["0.00 J"]
  wait(3s)

  // Adding up the glide of 3.6 J tick by tick gives 3.96 m.
  expect figure(tab, "pop") == ["4.0 m", "3.60 J of 4.00 J released"]
  expect figure(tab, "flashes") == ["16"]
}

test "a click on the dial flips that arm, and shows the strain on its neighbors" {
  tab = open_sea()
  tab.click("Arm 2, normal")
  wait(500ms)
  expect flipped_seats(tab) == ["2"] and tab.is_visible(role(:button, "Arm 2, flipped"))

  // Each feels a pull of 170, against a stiffness of 400 or 425.
  expect gauge(tab, 1) == "height: 42%;" and gauge(tab, 3) == "height: 40%;"
  wait(2s)
  expect figure(tab, "pop")[1] == "0.18 J of 0.20 J released" and figure(tab, "flashes") == ["2"]
  expect hint(tab).ends_with("Pop just arm 6 or 7 to turn toward it.")
}

test "doing what the hint says steers the squid to an animal" {
  set_time_limit(120s)
  tab = open_sea()
  tab.press("6")
  wait(2500ms)
  expect hint(tab).ends_with("Pop just arm 2 or 3 to turn toward it.")
  tab.press("3")
  wait(2500ms)

  // It began 4.8 m off, and each small pop covers a third of a meter.
  expect hint(tab).starts_with("Something glimmers 4.1 m ahead.")
  expect figure(tab, "met") == ["0 of 5"]
  hold_space(tab, 3300ms)
  wait(7s)
  expect hint(tab).starts_with("An alarm jelly!") and figure(tab, "met") == ["1 of 5"]
}

test "pushing a flipped arm again makes no second flash" {
  tab = open_sea()
  tab.double_click("Arm 5, normal")
  wait(400ms)
  tab.click("Arm 5, flipped")
  wait(400ms)
  expect flipped(tab) == 1 and figure(tab, "flashes") == ["1"]
}

test "a hold on the dial ends when it's let go, and its click adds no tap" {
  tab = open_sea()
  tab.hover("Arm 5, normal")
  tab.pointer_down()
  wait(500ms)
  stored = figure(tab, "stored")
  tab.pointer_up()
  wait(400ms)
  expect flipped(tab) == 1 and figure(tab, "stored") == stored
}

test "the keyboard works a dial button that has the focus" {
  tab = open_sea()
  tab.press_in("Arm 7, normal", each("enter", "space"))
  wait(400ms)
  expect flipped_seats(tab) == ["7"]
}

test "the dial has arms 1 to 4 on the right, as the squid does" {
  tab = open_sea()
  middle = tab.bounding_box(css(".hub"))
  for number in 1..=8 {
    seat = tab.bounding_box("Arm {number}, normal")
    expect (seat.x + seat.width / 2 > middle.x + middle.width / 2) == (number <= 4)
  }
}

test "an animal is named even if the squid is being pushed again as they meet" {
  set_time_limit(120s)
  tab = open_sea(frames_a_second: 5)
  tab.press("space")
  wait(3s)
  tab.press("space")
  wait(1800ms)
  expect figure(tab, "met") == ["0 of 5"]
  tab.key_down("space")
  wait(2s)
  expect figure(tab, "met") == ["1 of 5"] and hint(tab).starts_with("An alarm jelly!")
}

test "a drag at the end of a long hold keeps the hold's wait, but not its energy" {
  set_time_limit(120s)
  tab = open_sea()
  tab.point_at(canvas, 235, 455)
  tab.pointer_down()
  wait(3300ms)
  expect flipped_seats(tab) == ["1"]
  tab.point_at(canvas, 235, 305)
  wait(500ms)
  tab.pointer_up()
  expect flipped(tab) == 8 and figure(tab, "stored")[0] < "2.50 J"
  expect_first_snap(tab, 4400ms)
  expect figure(tab, "flashes") == ["16"]
}

test "an arm that's added to a long hold waits as long as the first" {
  set_time_limit(120s)
  tab = open_sea()
  tab.key_down("1")
  wait(3300ms)
  tab.key_down("5")
  wait(300ms)
  tab.key_up("1")
  tab.key_up("5")
  expect flipped_seats(tab) == ["1", "5"] and figure(tab, "stored") == ["0.71 J"]
  expect_first_snap(tab, 4s)
}

test "a tap of Space pops about 1.5 s after its press has finished" {
  tab = open_sea()
  tab.press("space")
  wait(200ms)
  expect flipped(tab) == 8
  expect_first_snap(tab, 1400ms)
}

type Holder = digit | space_on_dial | mouse_on_dial | mouse_on_squid | mouse_and_digit

test "however one arm is held, doing what the hint says turns the rest" {
  set_time_limit(120s)
  tab = open_sea(frames_a_second: 5)
  holder = Holder.all[each(0..Holder.all.size)]
  has_mouse = holder is :mouse_on_dial | :mouse_on_squid | :mouse_and_digit
  if holder is :digit | :mouse_and_digit { tab.key_down("3") }
  if holder == :space_on_dial {
    tab.focus("Arm 3, normal")
    tab.key_down("space")
  }

  if holder == :mouse_on_dial { tab.hover("Arm 3, normal") } else { tab.point_at(canvas, 300, 380) }
  if has_mouse { tab.pointer_down() }
  wait(600ms)
  expect flipped_seats(tab) == ["3"]
  advice = if has_mouse { "Drag farther" } else { "Hold Shift" }
  expect hint(tab) == "The next arms are straining. {advice}, and they'll follow."
  if has_mouse { tab.point_at(canvas, 300, 200) } else { tab.key_down("shift") }
  wait(600ms)
  expect flipped(tab) == 8
}

test "Enter only taps a dial button, however long it's down" {
  tab = open_sea(frames_a_second: 5)
  tab.focus("Arm 7, normal")
  tab.key_down("enter")
  wait(1s)
  expect figure(tab, "stored") == ["0.20 J"]
}

test "a pop in the middle of a glide is added to the figure, and one from rest starts afresh" {
  set_time_limit(120s)
  tab = open_sea()
  hold_space(tab, 3300ms)
  expect_first_snap(tab, 4400ms)
  wait(100ms)
  tab.press("1")
  wait(4s)
  expect figure(tab, "pop") == ["4.2 m", "3.78 J of 4.20 J released"]
  expect tab.texts(css(".pop dt")) == ["Last 2 pops"]
  tab.press("1")
  wait(2500ms)
  expect figure(tab, "pop") == ["0.3 m", "0.18 J of 0.20 J released"]
  expect tab.texts(css(".pop dt")) == ["Last pop"]
}
