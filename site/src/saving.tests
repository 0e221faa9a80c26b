// What lasts through a reload, and what open tabs share.
import test_tabs { role, wait }
import ./helpers {
  all_met, best, choose_tough, expect_first_snap, figure, full_pop, hint, hold_space, last_pop,
  meet_first_animal, open_sea, read_logbook, rubber_label,
}

with test_tabs

test "the jelly and the choice of Quick last through a reload, and the anglerfish comes next" {
  set_time_limit(240s)
  tab = open_sea(frames_a_second: 5)
  meet_first_animal(tab)
  tab.press("r")
  tab.reload()
  expect rubber_label(tab) == "Quick" and figure(tab, "met") == ["1 of 5"]
  expect figure(tab, "pop") == ["none yet"] and figure(tab, "flashes") == ["0"]
  expect read_logbook(tab, "dd") == ["2.1 m", "none yet", "none yet"]
  expect read_logbook(tab, "strong") == ["An alarm jelly"] and read_logbook(tab, ".unmet").size == 4
  for _ in 0..4 {
    tab.press("space")
    wait(1200ms)
  }

  wait(1s)
  expect hint(tab).starts_with("An anglerfish!") and figure(tab, "met") == ["2 of 5"]
}

test "a glide that a reload cuts short sets no best" {
  set_time_limit(120s)
  tab = open_sea()
  tab.press("3")
  wait(2400ms)
  expect best(tab) == "New best 0.3 m"
  hold_space(tab, 3600ms)
  expect_first_snap(tab, 4400ms)
  wait(500ms)
  expect hint(tab) == "Pop!"
  tab.reload()
  expect last_pop(tab) == "Last pop none yet" and best(tab) == "Best 0.3 m"
}

test "a choice that's still waiting lasts through a reload" {
  tab = open_sea(frames_a_second: 5)
  tab.key_down("space")
  tab.press("r")
  expect rubber_label(tab) == "Classic, then Quick"
  tab.reload()
  expect rubber_label(tab) == "Quick"
}

test "two tabs that meet the jelly at once count it once, and neither undoes the other's choice" {
  set_time_limit(240s)
  (first, second) = (open_sea(frames_a_second: 5), open_sea(frames_a_second: 5))
  for _ in 0..2 {
    for tab in [first, second] { tab.press("space") }
    wait(4s)
  }

  first.press("r")
  wait(400ms)
  expect rubber_label(first) == "Quick" and rubber_label(second) == "Classic"
  for tab in [first, second] { expect figure(tab, "met") == ["1 of 5"] }
  expect best(first) == "Best none yet" and best(second) == "Best 2.1 m"
  second.reload()
  expect rubber_label(second) == "Quick" and figure(second, "met") == ["1 of 5"]
}

test "animals from another tab earn Tough here, even if this tab never heard of them" {
  is_heard = each(true, false)
  tab = open_sea(frames_a_second: 5)
  tab.store(:local, "logbook", all_met, is_heard: is_heard)
  if is_heard { expect figure(tab, "met") == ["5 of 5"] }
  choose_tough(tab)
  expect rubber_label(tab) == "Tough" and figure(tab, "met") == ["5 of 5"]
}

test "an animal that's lost to another tab's save at the same moment is put back" {
  tab = open_sea(frames_a_second: 5, logbook: `{"met":["jelly"]}`)
  tab.store(:local, "logbook", `{"met":["whale"],"choice":"quick"}`)
  expect figure(tab, "met") == ["2 of 5"] and rubber_label(tab) == "Classic"
  tab.reload()
  expect figure(tab, "met") == ["2 of 5"] and rubber_label(tab) == "Quick"
}

test "a logbook that can't be read counts as a first visit, and leaves the mute alone" {
  set_time_limit(120s)
  tab = open_sea(frames_a_second: 5, logbook: all_met)
  tab.click(role(:button, "Mute"))
  for nonsense in [
    "nonsense",
    "",
    "[1]",
    `{"met":["kraken"]}`,
    `{"choice":"tough"}`,
    `{"bests":[["classic",-4]]}`,
  ] {
    tab.store(:local, "logbook", nonsense)
    tab.reload()
    expect tab.is_visible(role(:button, "Unmute"))
    expect rubber_label(tab) == "Classic" and figure(tab, "met") == ["0 of 5"]
    expect best(tab) == "Best none yet"
  }

  full_pop(tab)
  expect best(tab) == "New best 4.0 m"
  tab.reload()
  expect best(tab) == "Best 4.0 m"
}

test "an open tab keeps what it has seen if the logbook is erased or spoiled, and saves it again" {
  tab = open_sea(frames_a_second: 5, logbook: `{"bests":[["classic",40]],"met":["jelly"]}`)
  tab.store(:local, "logbook", each(none, some("nonsense")))
  expect best(tab) == "Best 4.0 m" and figure(tab, "met") == ["1 of 5"]
  for _ in 0..2 { tab.press("r") }
  tab.reload()
  expect best(tab) == "Best 4.0 m" and figure(tab, "met") == ["1 of 5"]
}

test "if the browser won't save, the visit still works, and a later save catches up" {
  set_time_limit(240s)
  tab = open_sea(frames_a_second: 5)
  tab.set_storage_full(true)
  meet_first_animal(tab)
  expect figure(tab, "best") == ["2.1 m"]
  tab.press("r")
  expect rubber_label(tab) == "Quick" and figure(tab, "met") == ["1 of 5"]
  expect tab.stored(:local, "logbook") is none
  expect read_logbook(tab, "p")[0].starts_with("This browser won't save")
  tab.set_storage_full(false)
  has_other_tab = each(false, true)
  if has_other_tab { tab.store(:local, "logbook", `{"met":["whale"]}`) }
  tab.press("r")
  tab.reload()
  expect figure(tab, "met") == [if has_other_tab { "2 of 5" } else { "1 of 5" }]
  expect best(tab) == "Best 2.1 m"
}

test "a shorter glide in a second tab doesn't lower the first tab's best" {
  set_time_limit(240s)
  (first, second) = (open_sea(frames_a_second: 5), open_sea(frames_a_second: 5))
  full_pop(first)
  second.press("space")
  wait(4s)
  expect figure(second, "pop")[0] == "2.1 m" and best(second) == "Best 4.0 m"
  for tab in [first, second] {
    tab.reload()
    expect best(tab) == "Best 4.0 m"
  }
}

test "a glide is compared with the saved best, even if this tab never heard of it" {
  tab = open_sea(frames_a_second: 5)
  tab.store(:local, "logbook", `{"bests":[["classic",40]]}`, is_heard: false)
  tab.press("1")
  wait(2400ms)
  expect figure(tab, "pop")[0] == "0.3 m" and best(tab) == "Best 4.0 m"
}

test "a best that's lost to another tab's save at the same moment is put back" {
  tab = open_sea(frames_a_second: 5, logbook: `{"bests":[["classic",40]]}`)
  tab.store(:local, "logbook", `{"bests":[["classic",21],["quick",13]]}`)
  tab.reload()
  expect best(tab) == "Best 4.0 m"
  tab.press("r")
  expect best(tab) == "Best 1.3 m"
}
