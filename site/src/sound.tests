import test_tabs { BrowserTab, role, wait }
import ./helpers { all_met, canvas, flipped, meet_first_animal, open_sea }

type FakeSpeaker {}

FakeSpeaker is Speaker {
  fn wake(self) {}

  fn play(self, _note: Tone) {}

  fn hush(self) {}
}

with test_tabs, Speaker = FakeSpeaker {}

fn flip_and_snap(tab: BrowserTab) {
  tab.press("2")
  wait(400ms)
  expect flipped(tab) == 1
  wait(1s)
  expect flipped(tab) == 0
}

test "a flip plays one tone and a snap plays two, on the arm's own side" {
  flip_and_snap(open_sea())
  expect Speaker.play.calls.size == 3 and Speaker.hush.calls.is_empty()
  expect Speaker.play.calls.all(call => call.args.note.volume > 0 and call.args.note.pan > 0)
}

test "a hurried snap plays the same tones as one that's waited for" {
  tab = open_sea()
  flip_and_snap(tab)
  tab.press("2")
  wait(400ms)
  tab.press("p")
  wait(200ms)
  notes = Speaker.play.calls.map(call => call.args.note)
  expect notes.size == 6 and notes[..3] == notes[3..]
}

test "a muted page is silent, even after a reload, until it's unmuted" {
  set_time_limit(120s)
  tab = open_sea(frames_a_second: 5)
  tab.click(role(:button, "Mute"))
  flip_and_snap(tab)
  tab.reload()
  flip_and_snap(tab)
  expect Speaker.play.calls.is_empty()
  tab.click(role(:button, "Unmute"))
  flip_and_snap(tab)
  expect Speaker.play.calls.size == 3
}

test "muting lasts through a reload, and a flipped cloak doesn't" {
  tab = open_sea()
  tab.press("space")
  wait(300ms)
  tab.click(role(:button, "Mute"))
  tab.reload()
  expect tab.is_visible(role(:button, "Unmute"))
  expect flipped(tab) == 0 and tab.stored_keys(:local) == ["sound"]
}

test "meeting an animal plays a chime of four notes, unless the page is muted" {
  set_time_limit(120s)
  is_muted = each(false, true)
  tab = open_sea(frames_a_second: 5)
  if is_muted { tab.click(role(:button, "Mute")) }
  meet_first_animal(tab)
  expect tab.is_visible("1 of 5")
  expect Speaker.play.calls.size == if is_muted { 0 } else { 2 * 8 * 3 + 4 }
}

test "muting cuts off what's sounding, even from another tab" {
  tab = open_sea()
  expect Speaker.hush.calls.is_empty()
  if each(true, false) {
    tab.click(role(:button, "Mute"))
  } else {
    tab.store(:local, "sound", "false")
  }

  expect Speaker.hush.calls.size == 1
}

type Way = digit | enter_on_dial | space_on_dial | bare_click | click_on_dial | tap_on_dial | finger

test "every way of flipping an arm wakes the speaker" {
  set_time_limit(120s)
  tab = open_sea(frames_a_second: 5)
  match Way.all[each(0..Way.all.size)] {
    :digit => tab.press("1")
    :enter_on_dial => tab.press_in("Arm 1, normal", "enter")
    :space_on_dial => tab.press_in("Arm 1, normal", "space")
    :bare_click => tab.fire_event("Arm 1, normal", "click")
    :click_on_dial => tab.click("Arm 1, normal")
    :tap_on_dial => tab.tap("Arm 1, normal")
    :finger => tab.finger_down(canvas, 300, 380)
  }

  wait(400ms)
  expect flipped(tab) == 1 and not Speaker.wake.calls.is_empty()
}

test "Quick plays each of Classic's tones a fifth higher, and Tough a fourth lower" {
  set_time_limit(120s)
  tab = open_sea(frames_a_second: 5, logbook: all_met)
  flip_and_snap(tab)
  wait(1s)
  for _ in 0..2 {
    tab.press("r")
    tab.press("2")
    wait(2s)
  }

  expect Speaker.play.calls.map(call => call.args.note.from)
    == [132.0, 330.0, 240.0, 198.0, 495.0, 360.0, 99.0, 247.5, 180.0]
}
