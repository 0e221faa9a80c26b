// Hurrying a pop on the page.
import test_tabs { BrowserTab, css, role, wait }
import ./helpers { best, expect_first_snap, figure, flipped, hint, hold_space, open_sea }

with test_tabs

fn expect_snap_now(tab: BrowserTab, energies: Str) {
  wait(200ms)
  expect flipped(tab) == 0 and figure(tab, "pop")[1] == energies
}

test "P sets off a full pop, which counts like any other, and the next pop waits as usual" {
  set_time_limit(240s)
  tab = open_sea()
  hold_space(tab, 3300ms)
  wait(1s)
  expect hint(tab) == "It's creeping back. Wait for it…"
  tab.press("p")
  expect_snap_now(tab, "3.60 J of 4.00 J released")
  expect hint(tab) == "Pop!"
  wait(3s)
  expect tab.texts(css(".pop dt")) == ["Last pop"] and figure(tab, "pop")[0] == "4.0 m"
  expect best(tab) == "New best 4.0 m" and figure(tab, "flashes") == ["16"]

  hold_space(tab, 3300ms)
  expect_first_snap(tab, 4400ms)
  wait(3s)
  expect figure(tab, "pop")[0] == "4.0 m"
  expect best(tab) == "Best 4.0 m" and figure(tab, "flashes") == ["32"]
}

test "one arm goes as far and turns the squid the same way, with P or without" {
  tab = open_sea()
  tab.press("3")
  wait(500ms)
  if each(true, false) { tab.press("p") } else { wait(600ms) }
  expect_snap_now(tab, "0.18 J of 0.20 J released")
  wait(1500ms)
  expect figure(tab, "pop")[0] == "0.3 m" and figure(tab, "flashes") == ["2"]
  expect hint(tab) == "Something glimmers 4.5 m away. Pop just arm 6 or 7 to turn toward it."
}

test "P at rest does nothing and isn't kept, even if it stays down and repeats" {
  set_time_limit(240s)
  stays_down = each(false, true)
  tab = open_sea()
  if stays_down { tab.key_down("p") } else { tab.press("p") }
  wait(200ms)
  expect figure(tab, "flashes") == ["0"] and figure(tab, "pop") == ["none yet"]
  hold_space(tab, 3300ms)
  if stays_down { tab.key_repeat("p") }
  expect_first_snap(tab, 4400ms)
}

test "P does nothing while the help or the logbook is open, even after a click on its words" {
  set_time_limit(240s)
  tab = open_sea()
  hold_space(tab, 3300ms)
  tab.click(role(:button, each("Help", "Logbook")))
  tab.press("p")
  tab.click(css("dialog dl"))
  tab.press("p")
  expect_first_snap(tab, 4400ms)
}

test "P works with Shift, and the browser's shortcuts don't hurry a pop" {
  tab = open_sea(frames_a_second: 5)
  tab.press("space")
  wait(400ms)
  for key in ["ctrl+p", "meta+p", "alt+p"] { tab.press(key) }
  wait(400ms)
  expect flipped(tab) == 8
  tab.press("shift+p")
  expect_snap_now(tab, "1.46 J of 1.62 J released")
}

test "P doesn't cut a hold short, and the pop comes as it's let go" {
  set_time_limit(120s)
  tab = open_sea(frames_a_second: 5)
  tab.key_down("space")
  wait(1s)
  tab.press("p")
  wait(2400ms)
  expect flipped(tab) == 8 and figure(tab, "stored") == ["4.00 J"]
  tab.key_up("space")
  expect_snap_now(tab, "3.60 J of 4.00 J released")
}
