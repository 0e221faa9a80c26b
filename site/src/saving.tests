// What lasts through a reload, and what open tabs share.
import test_tabs { BrowserTab, css, role, wait }
import ./helpers {
  all_met, best, choose_tough, expect_first_snap, figure, flipped, flipped_seats, full_pop, hint,
  hold_space, meet_first_animal, open_sea, read_logbook, rubber_label,
}

with test_tabs

test "the jelly and the choice of Quick last through a reload, and the anglerfish comes next" {
  set_time_limit(240s)
  tab = open_sea(frames_a_second: 5)
  meet_first_animal(tab)
  tab.press("r")
  tab.reload()
  expect rubber_label(tab) == "Quick" and figure(tab, "met") == ["1 of 5"]
  expect figure(tab, "pop") == ["none yet"] and figure(tab, "flashes") == ["0"]
  expect read_logbook(tab, "dd") == ["2.1 m", "none yet", "none yet"]
  expect read_logbook(tab, "strong") == ["An alarm jelly"] and read_logbook(tab, ".unmet").size == 4
  for _ in 0..4 {
    tab.press("space")
    wait(1200ms)
  }

  wait(1s)
  expect hint(tab).starts_with("An anglerfish!") and figure(tab, "met") == ["2 of 5"]
}

test "a choice that's still waiting lasts through a reload" {
  tab = open_sea(frames_a_second: 5)
  tab.key_down("space")
  tab.press("r")
  expect rubber_label(tab) == "Classic, then Quick"
  tab.reload()
  expect rubber_label(tab) == "Quick"
}

test "with all five met, Tough is full after 4.3 s, and pops 6 s later" {
  set_time_limit(240s)
  tab = open_sea(logbook: all_met)
  choose_tough(tab)
  expect rubber_label(tab) == "Tough"
  hold_space(tab, 4300ms)
  expect figure(tab, "stored") == ["6.40 J"] and hint(tab).ends_with("Let go!")
  expect tab.attribute(css(".bar span"), "style") == "width: 100%;"
  expect_first_snap(tab, 6s)
  wait(3500ms)
  expect best(tab) == "New best 5.3 m"
  expect figure(tab, "pop") == ["5.3 m", "5.76 J of 6.40 J released"]
  expect hint(tab).starts_with("An alarm jelly!") and figure(tab, "met") == ["5 of 5"]
  expect tab.count(css(".toast")) == 0
}

test "the fifth animal earns Tough, which is announced once, clear of the squid and the controls" {
  set_time_limit(240s)
  four_met = `{"met":["jelly","angler","dumbo","gulper"]}`
  (tab, other) = (open_sea(frames_a_second: 5, logbook: four_met), open_sea(frames_a_second: 5))
  tab.resize(320, 568)
  for label in ["Quick", "Classic"] {
    tab.press("r")
    expect rubber_label(tab) == label
  }

  meet_first_animal(tab)
  expect hint(tab).starts_with("A sperm whale calf!")
  expect tab.texts(css(".toast")) == ["All five met! You've earned Tough rubber. ×"]
  toast = tab.bounding_box(css(".toast"))
  expect toast.y > 406 and not toast.overlaps(tab.bounding_box(css(".dial")))
  expect figure(other, "met") == ["5 of 5"] and other.count(css(".toast")) == 0
  choose_tough(tab)
  tab.reload()
  wait(400ms)
  expect rubber_label(tab) == "Tough" and tab.count(css(".toast")) == 0
}

test "in Tough, a tap flips just the stiffest arm, and Shift flips all eight" {
  set_time_limit(120s)
  tab = open_sea(frames_a_second: 5, logbook: all_met)
  choose_tough(tab)
  tab.reload()
  expect rubber_label(tab) == "Tough"
  tab.press("5")
  wait(600ms)
  expect flipped_seats(tab) == ["5"]
  wait(3s)
  expect figure(tab, "pop")[1] == "0.36 J of 0.40 J released"
  tab.key_down("shift")
  tab.key_down("3")
  wait(1s)
  expect flipped(tab) == 8
}

test "two tabs that meet the jelly at once count it once, and neither undoes the other's choice" {
  set_time_limit(240s)
  (first, second) = (open_sea(frames_a_second: 5), open_sea(frames_a_second: 5))
  for _ in 0..2 {
    for tab in [first, second] { tab.press("space") }
    wait(4s)
  }

  first.press("r")
  wait(400ms)
  expect rubber_label(first) == "Quick" and rubber_label(second) == "Classic"
  for tab in [first, second] { expect figure(tab, "met") == ["1 of 5"] }
  expect best(first) == "Best none yet" and best(second) == "Best 2.1 m"
  second.reload()
  expect rubber_label(second) == "Quick" and figure(second, "met") == ["1 of 5"]
}

test "animals from another tab earn Tough here, even if this tab never heard of them" {
  is_heard = each(true, false)
  tab = open_sea(frames_a_second: 5)
  tab.store(:local, "logbook", all_met, is_heard: is_heard)
  if is_heard { expect figure(tab, "met") == ["5 of 5"] }
  choose_tough(tab)
  expect rubber_label(tab) == "Tough" and figure(tab, "met") == ["5 of 5"]
}

test "an animal that's lost to another tab's save at the same moment is put back" {
  tab = open_sea(frames_a_second: 5, logbook: `{"met":["jelly"]}`)
  tab.store(:local, "logbook", `{"met":["whale"],"choice":"quick"}`)
  expect figure(tab, "met") == ["2 of 5"] and rubber_label(tab) == "Classic"
  tab.reload()
  expect figure(tab, "met") == ["2 of 5"] and rubber_label(tab) == "Quick"
}

test "a logbook that can't be read counts as a first visit, and leaves the mute alone" {
  set_time_limit(120s)
  tab = open_sea(frames_a_second: 5, logbook: all_met)
  tab.click(role(:button, "Mute"))
  for nonsense in [
    "nonsense",
    "",
    "[1]",
    `{"met":["kraken"]}`,
    `{"choice":"tough"}`,
    `{"bests":[["classic",-4]]}`,
  ] {
    tab.store(:local, "logbook", nonsense)
    tab.reload()
    expect tab.is_visible(role(:button, "Unmute"))
    expect rubber_label(tab) == "Classic" and figure(tab, "met") == ["0 of 5"]
    expect best(tab) == "Best none yet"
  }

  full_pop(tab)
  expect best(tab) == "New best 4.0 m"
  tab.reload()
  expect best(tab) == "Best 4.0 m"
}

test "if the browser won't save, the visit still works, and a later save catches up" {
  set_time_limit(240s)
  tab = open_sea(frames_a_second: 5)
  tab.set_storage_full(true)
  meet_first_animal(tab)
  expect figure(tab, "best") == ["2.1 m"]
  tab.press("r")
  expect rubber_label(tab) == "Quick" and figure(tab, "met") == ["1 of 5"]
  expect tab.stored(:local, "logbook") is none
  expect read_logbook(tab, "p")[0].starts_with("This browser won't save")
  tab.set_storage_full(false)
  has_other_tab = each(false, true)
  if has_other_tab { tab.store(:local, "logbook", `{"met":["whale"]}`) }
  tab.press("r")
  tab.reload()
  expect figure(tab, "met") == [if has_other_tab { "2 of 5" } else { "1 of 5" }]
  expect best(tab) == "Best 2.1 m"
}

test "a shorter glide in a second tab doesn't lower the first tab's best" {
  set_time_limit(240s)
  (first, second) = (open_sea(frames_a_second: 5), open_sea(frames_a_second: 5))
  full_pop(first)
  second.press("space")
  wait(4s)
  expect figure(second, "pop")[0] == "2.1 m" and best(second) == "Best 4.0 m"
  for tab in [first, second] {
    tab.reload()
    expect best(tab) == "Best 4.0 m"
  }
}

test "a glide is compared with the saved best, even if this tab never heard of it" {
  tab = open_sea(frames_a_second: 5)
  tab.store(:local, "logbook", `{"bests":[["classic",40]]}`, is_heard: false)
  tab.press("1")
  wait(2400ms)
  expect figure(tab, "pop")[0] == "0.3 m" and best(tab) == "Best 4.0 m"
}

test "a best that's lost to another tab's save at the same moment is put back" {
  tab = open_sea(frames_a_second: 5, logbook: `{"bests":[["classic",40]]}`)
  tab.store(:local, "logbook", `{"bests":[["classic",21],["quick",13]]}`)
  tab.reload()
  expect best(tab) == "Best 4.0 m"
  tab.press("r")
  expect best(tab) == "Best 1.3 m"
}

fn is_gold(tab: BrowserTab) -> Bool { tab.count(css(".best.new")) == 1 }

test "a tab loses its New best when another tab beats it" {
  set_time_limit(240s)
  (first, second) = (open_sea(frames_a_second: 5), open_sea(frames_a_second: 5))
  first.press("3")
  wait(2400ms)
  expect best(first) == "New best 0.3 m" and is_gold(first)
  full_pop(second)
  expect best(second) == "New best 4.0 m" and is_gold(second)
  expect figure(first, "pop")[0] == "0.3 m" and best(first) == "Best 4.0 m" and not is_gold(first)
}

test "a tab keeps its New best when another ties it, or sets a best in another rubber" {
  set_time_limit(240s)
  (first, second) = (open_sea(frames_a_second: 5), open_sea(frames_a_second: 5))
  full_pop(first)
  always(
    () => best(first) == "New best 4.0 m",
    () => {
      full_pop(second)
      expect best(second) == "Best 4.0 m"
      second.press("r")
      hold_space(second, 1300ms)
      wait(4400ms)
      expect best(second) == "New best 2.1 m"
    },
  )
}

// Another tab's glide falls short of the best, ties it or beats it, by a margin in tenths.
type Move = pop_one_arm | pop_all | choose | other_tab(is_same_rubber: Bool, margin: Int)

fn each_move() -> Move {
  each(Move.pop_one_arm, :pop_all, :choose, :other_tab(each(true, false), each(-1, 0, 1)))
}

test "New best stands just while the best is this tab's latest pop" {
  set_time_limit(240s)
  tab = open_sea(frames_a_second: 4)
  tab.resize(320, 256)

  // Classic comes first, and then Quick.
  var bests = [0, 0], in_use = 0, is_mine = false
  for move in [Move.pop_one_arm, each_move(), each_move()] {
    match move {
      :pop_one_arm | :pop_all => {
        tab.press(if move == :pop_all { "space" } else { "3" })
        wait(if move == :pop_all { 4250ms } else { 2500ms })
        tenths = figure(tab, "pop")[0].replace(".", "").words().list()[0].to_int()
          else panic("there's no distance")
        is_mine = tenths > bests[in_use]
        bests[in_use] = max(bests[in_use], tenths)
      }
      :choose => {
        tab.press("r")
        in_use = 1 - in_use
        is_mine = false
      }
      :other_tab(is_same_rubber, margin) => {
        rubber = if is_same_rubber { in_use } else { 1 - in_use }
        tenths = max(bests[rubber] + margin, 1)
        name = ["classic", "quick"][rubber]
        tab.store(:local, "logbook", "\{\"bests\":[[\"{name}\",{tenths}]]}")
        if is_same_rubber and tenths > bests[rubber] { is_mine = false }
        bests[rubber] = max(bests[rubber], tenths)
      }
    }

    shown = bests[in_use]
    distance = if shown == 0 { "none yet" } else { "{shown / 10}.{shown % 10} m" }
    expect best(tab) == if is_mine { "New best {distance}" } else { "Best {distance}" }
    expect is_gold(tab) == is_mine
  }
}
