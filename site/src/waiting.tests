// How long a pop waits on the page, and that the cloak always comes to rest.
import test_tabs { wait }
import ./helpers { canvas, expect_first_snap, figure, flipped, flipped_seats, open_sea }

with test_tabs

test "a tap of Space pops about 1.5 s after its press has finished" {
  tab = open_sea()
  tab.press("space")
  wait(200ms)
  expect flipped(tab) == 8
  expect_first_snap(tab, 1400ms)
}

test "a drag at the end of a long hold keeps the hold's wait, but not its energy" {
  set_time_limit(120s)
  tab = open_sea()
  tab.point_at(canvas, 235, 455)
  tab.pointer_down()
  wait(3300ms)
  expect flipped_seats(tab) == ["1"]
  tab.point_at(canvas, 235, 305)
  wait(500ms)
  tab.pointer_up()
  expect flipped(tab) == 8 and figure(tab, "stored")[0] < "2.50 J"
  expect_first_snap(tab, 4400ms)
  expect figure(tab, "flashes") == ["16"]
}

test "an arm that's added to a long hold waits as long as the first" {
  set_time_limit(120s)
  tab = open_sea()
  tab.key_down("1")
  wait(3300ms)
  tab.key_down("5")
  wait(300ms)
  tab.key_up("1")
  tab.key_up("5")
  expect flipped_seats(tab) == ["1", "5"] and figure(tab, "stored") == ["0.71 J"]
  expect_first_snap(tab, 4s)
}

test "keys that catch the cloak as it pops don't set it flashing for ever" {
  set_time_limit(120s)
  tab = open_sea()
  tab.press("space")
  wait(1500ms)
  tab.set_frame_rate(100)
  wait(150ms)
  expect 0 < flipped(tab) < 8
  tab.press("7")
  tab.key_down("6")
  wait(30ms)
  tab.key_down("1")
  tab.set_frame_rate(10)
  wait(1s)
  flashes = figure(tab, "flashes")
  wait(1s)
  expect figure(tab, "flashes") == flashes
}

test "after random fiddling, the squid settles" {
  set_time_limit(120s)
  tab = open_sea()
  tab.run_random_steps(40)
  wait(6s)
  expect flipped(tab) == 0
}
