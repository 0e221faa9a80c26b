// The steps toward the results in histories.stet. None is a rule in its own right.
part of histories

import ./cloak { ArmIndex }
import ./rules { left_of, pull_on, right_of }

// Every result rests on how an arm creeps.

// An arm that's still flipped has kept its energy, and has lost one of its memory for each tick.
spec fn has_crept(start: Arms, now: Arms, ticks: Int) -> Bool {
  every i in 0..arm_count {
    if now[i].is_flipped() {
      start[i].is_flipped()
        and now[i].energy() == start[i].energy()
        and now[i].memory() == start[i].memory() - ticks
    }
  }
}

proof fn creeps(rubber: Rubber, wait: [Arms], tick: Int) {
  require is_left_alone(rubber, wait) and 0 <= tick < wait.size
  claim has_crept(wait[0], wait[tick], tick)

  if tick > 0 { creeps(rubber, wait, tick - 1) }
}

// These are for `longer_hold_pops_no_sooner_or_smaller`.

spec fn is_as_tight(tight: Arms, slack: Arms) -> Bool {
  every i in 0..arm_count {
    match (tight[i], slack[i]) {
      (:flipped(more), :flipped(less)) => more.memory >= less.memory and more.energy >= less.energy
      (:normal(fainter), :normal(stronger)) => fainter <= stronger
      else => false
    }
  }
}

proof fn winds_tighter(rubber: Rubber, hold: [Arms], pushes: [Pushes], tick: Int) {
  require is_steady_hold(rubber, hold, pushes) and 0 <= tick < hold.size
  claim is_as_tight(hold[tick], hold[0]) and fits(rubber, hold[tick])

  if tick > 0 { winds_tighter(rubber, hold, pushes, tick - 1) }
}

proof fn stays_tighter(rubber: Rubber, slack: [Arms], tight: [Arms], tick: Int) {
  require is_left_alone(rubber, slack)
    and is_left_alone(rubber, tight)
    and 0 <= tick < slack.size
    and slack.size == tight.size
  require is_as_tight(tight[0], slack[0]) and has_same_shape(slack[tick], slack[0])
  claim is_as_tight(tight[tick], slack[tick])

  if tick > 0 {
    creeps(rubber, slack, tick - 1)
    prove follows_rules(rubber, slack[tick - 1], no_pushes, slack[tick])
    stays_tighter(rubber, slack, tight, tick - 1)
    stays_tighter_for_a_tick(rubber, slack[tick - 1], slack[tick], tight[tick - 1], tight[tick])
  }
}

proof fn stays_tighter_for_a_tick(
  rubber: Rubber,
  slack: Arms,
  next_slack: Arms,
  tight: Arms,
  next_tight: Arms,
) {
  require follows_rules(rubber, slack, no_pushes, next_slack) and has_same_shape(next_slack, slack)
  require follows_rules(rubber, tight, no_pushes, next_tight) and is_as_tight(tight, slack)
  claim is_as_tight(next_tight, next_slack)
}

// These are for `late_flips_pop_at_most_20_ticks_sooner`.

// No arm has lost any memory, and those that have turned out since have as much as any had.
spec fn remembers(now: Arms, start: Arms) -> Bool {
  has_no_recoil(now) and every i in 0..arm_count {
    if start[i].is_flipped() {
      now[i].is_flipped() and now[i].memory() >= start[i].memory()
    } else {
      if now[i].is_flipped() {
        every j in 0..arm_count { now[i].memory() >= start[j].memory() }
      }
    }
  }
}

proof fn keeps_memory(rubber: Rubber, hold: [Arms], pushes: [Pushes], tick: Int) {
  require is_hold(rubber, hold, pushes) and has_no_recoil(hold[0]) and 0 <= tick < hold.size
  claim remembers(hold[tick], hold[0]) and fits(rubber, hold[tick])

  if tick > 0 { keeps_memory(rubber, hold, pushes, tick - 1) }
}

spec fn pull_home(arms: Arms, index: ArmIndex) -> Int {
  pull_on(arms[index], left_of(arms, index), false)
    + pull_on(arms[index], right_of(arms, index), false)
}

// Whether every flipped arm's memory would withstand its neighbors for this many ticks.
spec fn outlasts(arms: Arms, ticks: Int) -> Bool {
  ticks == 0 or every i in 0..arm_count {
    if arms[i].is_flipped() { arms[i].memory() - (ticks - 1) >= pull_home(arms, i) }
  }
}

proof fn waits_until_overcome(rubber: Rubber, wait: [Arms], tick: Int) {
  require is_left_alone(rubber, wait) and 0 <= tick < wait.size and has_no_recoil(wait[0])
  claim has_same_shape(wait[tick], wait[0]) == outlasts(wait[0], tick)
  claim if has_same_shape(wait[tick], wait[0]) { has_no_recoil(wait[tick]) }

  if tick > 0 {
    creeps(rubber, wait, tick - 1)
    prove follows_rules(rubber, wait[tick - 1], no_pushes, wait[tick])
    waits_until_overcome(rubber, wait, tick - 1)
  }
}

// Some arm at the edge of those that were flipped was pulled by 60 or more, and none is by over 80.
proof fn late_flips_cost_20_ticks(start: Arms, now: Arms, ticks: Int) {
  require has_no_recoil(start) and remembers(now, start) and ticks >= 0
  require any i in 0..arm_count { start[i].is_flipped() }
  claim if outlasts(start, ticks + 20) { outlasts(now, ticks) }
}

// These are for `hurried_pop_is_the_same`.

proof fn has_one_first_snap(rubber: Rubber, patient: [Arms], snap: Int, wait: [Arms], next: Arms) {
  require is_left_alone(rubber, patient) and 0 < snap < patient.size
  require has_same_shape(patient[snap - 1], patient[0])
  require not has_same_shape(patient[snap], patient[0])
  require wait.size > 0 and is_quiet_wait(rubber, wait, patient[0], wait[wait.size - 1])
  require follows_rules(rubber, wait[wait.size - 1], no_pushes, next)
  require not has_same_shape(next, patient[0])
  claim next == patient[snap]

  // If either snapped sooner, so would the other, and a snap isn't undone.
  if wait.size > snap {
    stays_in_step(rubber, wait, patient, 0, snap)
    keeps_shape_until(rubber, wait, snap, wait.size - 1)
  } else {
    stays_in_step(rubber, wait, patient, 0, wait.size - 1)
    has_one_next(rubber, wait[wait.size - 1], next, patient[wait.size])
    if wait.size < snap { keeps_shape_until(rubber, patient, wait.size, snap - 1) }
  }
}

proof fn keeps_shape_until(rubber: Rubber, wait: [Arms], tick: Int, end: Int) {
  require is_left_alone(rubber, wait) and 0 <= tick <= end < wait.size
  require has_same_shape(wait[end], wait[0])
  claim has_same_shape(wait[tick], wait[0])

  if tick < end {
    creeps(rubber, wait, end - 1)
    prove follows_rules(rubber, wait[end - 1], no_pushes, wait[end])
    keeps_shape_until(rubber, wait, tick, end - 1)
  }
}

proof fn stays_in_step(rubber: Rubber, one: [Arms], other: [Arms], lag: Int, tick: Int) {
  require is_left_alone(rubber, one) and 0 <= tick < one.size
  require is_left_alone(rubber, other) and 0 <= lag and lag + tick < other.size
  require one[0] == other[lag]
  claim one[tick] == other[lag + tick]

  if tick > 0 {
    stays_in_step(rubber, one, other, lag, tick - 1)
    has_one_next(rubber, one[tick - 1], one[tick], other[lag + tick])
  }
}

proof fn has_one_next(rubber: Rubber, arms: Arms, one: Arms, other: Arms) {
  require follows_rules(rubber, arms, no_pushes, one)
  require follows_rules(rubber, arms, no_pushes, other)
  claim one == other
}

// These are for `Cloak.skip_wait`.

proof fn shows_creep(rubber: Rubber, wait: [Arms], start: Arms, now: Arms) {
  require is_quiet_wait(rubber, wait, start, now)
  claim creeps_to(rubber, start, now)
}

pub proof fn begins_to_creep(rubber: Rubber, start: Arms) {
  claim creeps_to(rubber, start, start)

  shows_creep(rubber, [start], start, start)
}

pub proof fn creeps_on(rubber: Rubber, start: Arms, now: Arms, next: Arms) {
  require creeps_to(rubber, start, now) and any i in 0..arm_count { now[i].is_flipped() }
  require follows_rules(rubber, now, no_pushes, next) and has_same_shape(next, now)
  claim creeps_to(rubber, start, next)

  prove every wait: [Arms] {
    if is_quiet_wait(rubber, wait, start, now) { creeps_to(rubber, start, next) }
  } by {
    // A flipped arm's memory limits the wait, so a longer one still fits in a list.
    creeps(rubber, wait, wait.size - 1)
    shows_creep(rubber, wait + [next], start, next)
  }
}
