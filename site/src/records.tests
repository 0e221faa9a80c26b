// Setting a best, calling it new, and earning Tough. What lasts of those is in saving.tests.
import test_tabs { BrowserTab, css, wait }
import ./helpers {
  best, choose_tough, expect_first_snap, figure, flipped, flipped_seats, full_pop, hint, hold_space,
  last_pop, meet_first_animal, open_sea, rubber_label,
}

with test_tabs

fn is_gold(tab: BrowserTab) -> Bool { tab.count(css(".best.new")) == 1 }

test "a first full pop is a new best, and a second that equals it isn't" {
  set_time_limit(240s)
  tab = open_sea(frames_a_second: 5)
  expect rubber_label(tab) == "Classic" and best(tab) == "Best none yet"
  full_pop(tab)
  expect best(tab) == "New best 4.0 m"
  full_pop(tab)
  expect best(tab) == "Best 4.0 m"
}

test "ten taps in Quick make one long glide, which is a best only once it ends, and only in Quick" {
  set_time_limit(240s)
  tab = open_sea(frames_a_second: 5)
  tab.press("r")
  for _ in 0..10 {
    tab.press("space")
    wait(1s)
  }

  expect best(tab) == "Best none yet"
  wait(2s)
  expect tab.texts(css(".pop dt")) == ["Last 10 pops"] and figure(tab, "flashes") == ["160"]
  expect figure(tab, "pop") == ["11.8 m", "7.35 J of 8.23 J released"]
  expect best(tab) == "New best 11.8 m"
  tab.press("r")
  wait(400ms)
  expect rubber_label(tab) == "Classic" and best(tab) == "Best none yet"
}

test "a new best is called new through a push and a waiting choice, until the next snap" {
  set_time_limit(120s)
  tab = open_sea(frames_a_second: 5)
  tab.press("1")
  wait(2400ms)
  tab.press("space")
  tab.press("r")
  wait(1400ms)
  expect flipped(tab) == 8 and best(tab) == "New best 0.3 m"
  wait(400ms)
  expect flipped(tab) == 0 and best(tab) == "Best 0.3 m"
}

test "a glide that ends while an arm is held sets its best, and that arm's pop starts afresh" {
  set_time_limit(120s)
  tab = open_sea()
  tab.press("space")
  wait(200ms)
  expect_first_snap(tab, 1400ms)
  wait(500ms)
  tab.key_down("3")
  wait(3600ms)
  expect flipped_seats(tab) == ["3"] and figure(tab, "flashes") == ["17"]
  expect last_pop(tab) == "Last pop 2.1 m" and best(tab) == "New best 2.1 m"
  tab.key_up("3")
  tab.press("p")
  wait(2s)
  expect last_pop(tab) == "Last pop 0.8 m" and figure(tab, "pop")[1] == "0.45 J of 0.50 J released"
  expect best(tab) == "Best 2.1 m" and figure(tab, "flashes") == ["18"]
}

test "a tab loses its New best when another tab beats it" {
  set_time_limit(240s)
  (first, second) = (open_sea(frames_a_second: 5), open_sea(frames_a_second: 5))
  first.press("3")
  wait(2400ms)
  expect best(first) == "New best 0.3 m" and is_gold(first)
  full_pop(second)
  expect best(second) == "New best 4.0 m" and is_gold(second)
  expect figure(first, "pop")[0] == "0.3 m" and best(first) == "Best 4.0 m" and not is_gold(first)
}

test "a tab keeps its New best when another ties it, or sets a best in another rubber" {
  set_time_limit(240s)
  (first, second) = (open_sea(frames_a_second: 5), open_sea(frames_a_second: 5))
  full_pop(first)
  always(
    () => best(first) == "New best 4.0 m",
    () => {
      full_pop(second)
      expect best(second) == "Best 4.0 m"
      second.press("r")
      hold_space(second, 1300ms)
      wait(4400ms)
      expect best(second) == "New best 2.1 m"
    },
  )
}

// Another tab's glide falls short of the best, ties it or beats it, by a margin in tenths.
type Move = pop_one_arm | pop_all | choose | other_tab(is_same_rubber: Bool, margin: Int)

fn each_move() -> Move {
  each(Move.pop_one_arm, :pop_all, :choose, :other_tab(each(true, false), each(-1, 0, 1)))
}

test "New best stands just while the best is this tab's latest pop" {
  set_time_limit(240s)
  tab = open_sea(frames_a_second: 4)
  tab.resize(320, 256)

  // Classic comes first, and then Quick.
  var bests = [0, 0], in_use = 0, is_mine = false
  for move in [Move.pop_one_arm, each_move(), each_move()] {
    match move {
      :pop_one_arm | :pop_all => {
        tab.press(if move == :pop_all { "space" } else { "3" })
        wait(if move == :pop_all { 4250ms } else { 2500ms })
        tenths = figure(tab, "pop")[0].replace(".", "").words().list()[0].to_int()
          else panic("there's no distance")
        is_mine = tenths > bests[in_use]
        bests[in_use] = max(bests[in_use], tenths)
      }
      :choose => {
        tab.press("r")
        in_use = 1 - in_use
        is_mine = false
      }
      :other_tab(is_same_rubber, margin) => {
        rubber = if is_same_rubber { in_use } else { 1 - in_use }
        tenths = max(bests[rubber] + margin, 1)
        name = ["classic", "quick"][rubber]
        tab.store(:local, "logbook", "\{\"bests\":[[\"{name}\",{tenths}]]}")
        if is_same_rubber and tenths > bests[rubber] { is_mine = false }
        bests[rubber] = max(bests[rubber], tenths)
      }
    }

    shown = bests[in_use]
    distance = if shown == 0 { "none yet" } else { "{shown / 10}.{shown % 10} m" }
    expect best(tab) == if is_mine { "New best {distance}" } else { "Best {distance}" }
    expect is_gold(tab) == is_mine
  }
}

test "the fifth animal earns Tough, which is announced once, clear of the squid and the controls" {
  set_time_limit(240s)
  four_met = `{"met":["jelly","angler","dumbo","gulper"]}`
  (tab, other) = (open_sea(frames_a_second: 5, logbook: four_met), open_sea(frames_a_second: 5))
  tab.resize(320, 568)
  for label in ["Quick", "Classic"] {
    tab.press("r")
    expect rubber_label(tab) == label
  }

  meet_first_animal(tab)
  expect hint(tab).starts_with("A sperm whale calf!")
  expect tab.texts(css(".toast")) == ["All five met! You've earned Tough rubber. ×"]
  toast = tab.bounding_box(css(".toast"))
  expect toast.y > 406 and not toast.overlaps(tab.bounding_box(css(".dial")))
  expect figure(other, "met") == ["5 of 5"] and other.count(css(".toast")) == 0
  choose_tough(tab)
  tab.reload()
  wait(400ms)
  expect rubber_label(tab) == "Tough" and tab.count(css(".toast")) == 0
}
