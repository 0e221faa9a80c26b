import test_tabs { css, role, wait }
import ./helpers { all_met, flipped, open_sea, read_logbook }

with test_tabs

test "a first visit's logbook has no bests, five dark shapes, and the way to earn Tough" {
  tab = open_sea(frames_a_second: 5)
  expect read_logbook(tab, "dd") == ["none yet", "none yet", "none yet"]
  expect read_logbook(tab, "li.unmet:has(path)") == List.filled(5, Text("Not met yet"))
  expect read_logbook(tab, "> p") == ["Meet all five animals to earn Tough."]
}

test "the logbook gives each rubber's best, and names only the animals that have been met" {
  saved = `{"bests":[["tough",53],["classic",40],["quick",1180]],"met":["gulper","angler"]}`
  tab = open_sea(frames_a_second: 5, logbook: saved)
  expect read_logbook(tab, "dl div") == ["Classic 4.0 m", "Quick 118.0 m", "Tough 5.3 m"]
  expect read_logbook(tab, "li") == [
    "Not met yet",
    "An anglerfish Her lamp is lit by bacteria.",
    "Not met yet",
    "A gulper eel It's mostly mouth, with a light on its tail.",
    "Not met yet",
  ]
}

test "a full logbook fits a small phone, and the keyboard opens it at its title and closes it" {
  tab = open_sea(frames_a_second: 5, logbook: all_met)
  tab.resize(320, 568)
  tab.press_in(role(:button, "Logbook"), "space")
  wait(400ms)
  expect tab.is_focused(css(".logbook h2")) and flipped(tab) == 0
  expect tab.texts(css(".prize")) == ["You earned Tough by meeting all five animals."]
  expect not tab.overflows_horizontally(css(".logbook"))
  for box in tab.bounding_boxes(css(".logbook, .logbook h2, .logbook li, .logbook button")) {
    expect 0 <= box.x <= 320 - box.width and 0 <= box.y <= 568 - box.height
  }

  tab.press("tab")
  tab.press("enter")
  expect not tab.is_visible(role(:dialog, "Logbook"))
}
