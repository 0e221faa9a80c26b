// Hurrying a pop on the page.
import test_tabs { BrowserTab, css, role, wait }
import ./helpers {
  all_met, best, canvas, expect_first_snap, figure, flipped, hint, hold_space, last_pop, open_sea,
  rubber_button,
}

with test_tabs

const button = css(".pop-now")

fn is_lit(tab: BrowserTab) -> Bool { tab.attribute(button, "aria-disabled") == some("false") }

fn expect_snap_now(tab: BrowserTab, energies: Str) {
  wait(200ms)
  expect flipped(tab) == 0 and figure(tab, "pop")[1] == energies
}

test "P sets off a full pop, which counts like any other, and the next pop waits as usual" {
  set_time_limit(240s)
  tab = open_sea()
  hold_space(tab, 3300ms)
  wait(1s)
  expect hint(tab) == "It's creeping back. Wait for it…"
  tab.press("p")
  expect_snap_now(tab, "3.60 J of 4.00 J released")
  expect hint(tab) == "Pop!"
  wait(3s)
  expect tab.texts(css(".pop dt")) == ["Last pop"] and figure(tab, "pop")[0] == "4.0 m"
  expect best(tab) == "New best 4.0 m" and figure(tab, "flashes") == ["16"]

  hold_space(tab, 3300ms)
  expect_first_snap(tab, 4400ms)
  wait(3s)
  expect figure(tab, "pop")[0] == "4.0 m"
  expect best(tab) == "Best 4.0 m" and figure(tab, "flashes") == ["32"]
}

test "one arm goes as far and turns the squid the same way, with P or without" {
  tab = open_sea()
  tab.press("3")
  wait(500ms)
  if each(true, false) { tab.press("p") } else { wait(600ms) }
  expect_snap_now(tab, "0.18 J of 0.20 J released")
  wait(1500ms)
  expect figure(tab, "pop")[0] == "0.3 m" and figure(tab, "flashes") == ["2"]
  expect hint(tab) == "Something glimmers 4.5 m away. Pop just arm 6 or 7 to turn toward it."
}

test "P at rest does nothing and isn't kept, even if it stays down and repeats" {
  set_time_limit(240s)
  stays_down = each(false, true)
  tab = open_sea()
  if stays_down { tab.key_down("p") } else { tab.press("p") }
  wait(200ms)
  expect figure(tab, "flashes") == ["0"] and figure(tab, "pop") == ["none yet"]
  hold_space(tab, 3300ms)
  if stays_down { tab.key_repeat("p") }
  expect_first_snap(tab, 4400ms)
}

test "P does nothing while the help or the logbook is open, even after a click on its words" {
  set_time_limit(240s)
  tab = open_sea()
  hold_space(tab, 3300ms)
  tab.click(role(:button, each("Help", "Logbook")))
  tab.press("p")
  tab.click(css("dialog dl"))
  tab.press("p")
  expect_first_snap(tab, 4400ms)
}

test "P works with Shift, and the browser's shortcuts don't hurry a pop" {
  tab = open_sea(frames_a_second: 5)
  tab.press("space")
  wait(400ms)
  for key in ["ctrl+p", "meta+p", "alt+p"] { tab.press(key) }
  wait(400ms)
  expect flipped(tab) == 8
  tab.press("shift+p")
  expect_snap_now(tab, "1.46 J of 1.62 J released")
}

test "P doesn't cut a hold short, and the pop comes as it's let go" {
  set_time_limit(120s)
  tab = open_sea(frames_a_second: 5)
  tab.key_down("space")
  wait(1s)
  tab.press("p")
  wait(2400ms)
  expect flipped(tab) == 8 and figure(tab, "stored") == ["4.00 J"]
  tab.key_up("space")
  expect_snap_now(tab, "3.60 J of 4.00 J released")
}

test "a waiting press outlasts a change of hold, and that hold's pop comes as it's let go" {
  set_time_limit(120s)
  tab = open_sea()
  tab.key_down("3")
  wait(600ms)
  tab.press("p")
  tab.key_down("space")
  tab.key_up("3")
  wait(3600ms)
  expect figure(tab, "stored") == ["4.00 J"] and last_pop(tab) == "Last pop none yet"
  tab.key_up("space")
  expect_snap_now(tab, "3.60 J of 4.00 J released")
  wait(3s)
  expect last_pop(tab) == "Last pop 4.0 m" and figure(tab, "flashes") == ["16"]
}

test "a tap hurries Tough's full pop on a small phone, and no control moves" {
  set_time_limit(240s)
  tab = open_sea(logbook: all_met)
  tab.resize(320, 568)
  places = tab.bounding_boxes(css("button"))
  for _ in 0..2 { tab.tap(rubber_button) }
  tab.finger_down("All arms", 20, 20)
  wait(4300ms)
  tab.finger_up()
  wait(500ms)
  expect tab.bounding_boxes(css("button")) == places
  tab.tap(role(:button, "Pop now"))
  expect_snap_now(tab, "5.76 J of 6.40 J released")
  wait(3500ms)
  expect best(tab) == "New best 5.3 m" and tab.bounding_boxes(css("button")) == places
}

test "a click hurries Quick's full pop, and Space still loads all eight arms" {
  set_time_limit(120s)
  tab = open_sea()
  tab.press("r")
  hold_space(tab, 1300ms)
  wait(500ms)
  tab.click(button)
  expect_snap_now(tab, "1.44 J of 1.60 J released")
  wait(2500ms)
  expect figure(tab, "pop")[0] == "2.1 m"
  tab.key_down("space")
  wait(400ms)
  expect flipped(tab) == 8
}

test "the button is lit while there's a pop to hurry, and works by keyboard and screen reader" {
  set_time_limit(120s)
  tab = open_sea(frames_a_second: 5)
  tab.focus(button)
  for key in [some("enter"), some("space"), none] {
    expect not is_lit(tab)
    tab.press("3")
    wait(400ms)
    expect is_lit(tab)
    if key is some(name) { tab.press(name) } else { tab.fire_event(button, "click") }
    expect_snap_now(tab, "0.18 J of 0.20 J released")
    wait(1s)
  }

  expect tab.is_focused(button) and figure(tab, "flashes") == ["6"]
}

test "Enter on the button at rest isn't kept, even if it stays down and repeats" {
  tab = open_sea(frames_a_second: 5)
  tab.focus(button)
  tab.key_down("enter")
  tab.press("3")
  wait(400ms)
  tab.key_repeat("enter")
  wait(400ms)
  expect flipped(tab) == 1
}

test "a second finger can press the button, which goes dark, and the pop comes as the first lifts" {
  tab = open_sea(frames_a_second: 5)
  tab.finger_down(canvas, 300, 380)
  wait(400ms)
  expect is_lit(tab)
  tab.finger_down(button, 20, 20, finger: 2)
  tab.finger_up(finger: 2)
  wait(600ms)
  expect flipped(tab) == 1 and not is_lit(tab)
  tab.finger_up()
  expect_snap_now(tab, "0.25 J of 0.28 J released")
}

test "the help explains it" {
  tab = open_sea(frames_a_second: 5)
  tab.click("Help")
  expect tab.texts(css(".help dt")).has("Pop now") and tab.has_text(css(".help"), "P pops now.")
}
