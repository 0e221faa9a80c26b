// What the hint says on the page, and that doing what it says works.
import test_tabs { wait }
import ./helpers { canvas, figure, flipped, flipped_seats, hint, hold_space, open_sea }

with test_tabs

test "doing what the hint says steers the squid to an animal" {
  set_time_limit(120s)
  tab = open_sea()
  tab.press("6")
  wait(2500ms)
  expect hint(tab).ends_with("Pop just arm 2 or 3 to turn toward it.")
  tab.press("3")
  wait(2500ms)

  // It began 4.8 m off, and each small pop covers a third of a meter.
  expect hint(tab).starts_with("Something glimmers 4.1 m ahead.")
  expect figure(tab, "met") == ["0 of 5"]
  hold_space(tab, 3300ms)
  wait(7s)
  expect hint(tab).starts_with("An alarm jelly!") and figure(tab, "met") == ["1 of 5"]
}

test "an animal is named even if the squid is being pushed again as they meet" {
  set_time_limit(120s)
  tab = open_sea(frames_a_second: 5)
  tab.press("space")
  wait(3s)
  tab.press("space")
  wait(1800ms)
  expect figure(tab, "met") == ["0 of 5"]
  tab.key_down("space")
  wait(2s)
  expect figure(tab, "met") == ["1 of 5"] and hint(tab).starts_with("An alarm jelly!")
}

type Holder = digit | space_on_dial | mouse_on_dial | mouse_on_squid | mouse_and_digit

test "however one arm is held, doing what the hint says turns the rest" {
  set_time_limit(120s)
  tab = open_sea(frames_a_second: 5)
  holder = Holder.all[each(0..Holder.all.size)]
  has_mouse = holder is :mouse_on_dial | :mouse_on_squid | :mouse_and_digit
  if holder is :digit | :mouse_and_digit { tab.key_down("3") }
  if holder == :space_on_dial {
    tab.focus("Arm 3, normal")
    tab.key_down("space")
  }

  if holder == :mouse_on_dial { tab.hover("Arm 3, normal") } else { tab.point_at(canvas, 300, 380) }
  if has_mouse { tab.pointer_down() }
  wait(600ms)
  expect flipped_seats(tab) == ["3"]
  advice = if has_mouse { "Drag farther" } else { "Hold Shift" }
  expect hint(tab) == "The next arms are straining. {advice}, and they'll follow."
  if has_mouse { tab.point_at(canvas, 300, 200) } else { tab.key_down("shift") }
  wait(600ms)
  expect flipped(tab) == 8
}
