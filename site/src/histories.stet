// Four results about what the rules add up to over many ticks, and then the words that they're
// stated in. A history has the arms as they were at each tick, all in one rubber.
import ./cloak { Arms, Pushes, arm_count, is_held, no_pushes }
import ./rubber { Rubber }
import ./rules { fits, follows_rules }

part history_lemmas

// No arm is ever stuck inside out.
pub proof fn comes_home_in_time(rubber: Rubber, wait: [Arms], ticks: Int) {
  require ticks == if rubber == :tough { 700 } else { 500 }
  require is_left_alone(rubber, wait) and wait.size > ticks and fits(rubber, wait[0])
  claim every i in 0..arm_count { wait[ticks][i] is :normal(_) }

  creeps(rubber, wait, ticks)
}

// One hand lets go where `hold` begins, and another where it ends.
pub proof fn longer_hold_pops_no_sooner_or_smaller(
  rubber: Rubber,
  hold: [Arms],
  pushes: [Pushes],
  after_short: [Arms],
  after_long: [Arms],
) {
  require is_steady_hold(rubber, hold, pushes)
  require is_left_alone(rubber, after_short) and after_short.size > 0 and after_short[0] == hold[0]
  require is_left_alone(rubber, after_long)
    and after_long.size == after_short.size
    and after_long[0] == hold[pushes.size]

  // For as long as no arm has snapped after the short hold, none has after the long one.
  claim every tick in 0..after_short.size {
    if has_same_shape(after_short[tick], hold[0]) { has_same_shape(after_long[tick], hold[0]) }
  } by {
    if has_same_shape(after_short[tick], hold[0]) {
      stays_tighter(rubber, after_short, after_long, tick)
    }
  }

  // Whenever an arm does snap, it has at least as much stored after the long hold.
  claim every one in 0..after_short.size {
    every other in 0..after_long.size {
      every i in 0..arm_count {
        if after_long[other][i].is_flipped() {
          after_long[other][i].energy() >= after_short[one][i].energy()
        }
      }
    }
  }

  winds_tighter(rubber, hold, pushes, pushes.size)
  prove every tick in 0..after_short.size {
    has_crept(after_short[0], after_short[tick], tick)
  } by {
    creeps(rubber, after_short, tick)
  }

  prove every tick in 0..after_long.size { has_crept(after_long[0], after_long[tick], tick) } by {
    // The same induction covers both waits.
    creeps(rubber, after_long, tick)
  }
}

// As above, but any arms may turn out during the extra time.
pub proof fn late_flips_pop_at_most_20_ticks_sooner(
  rubber: Rubber,
  hold: [Arms],
  pushes: [Pushes],
  after_short: [Arms],
  after_long: [Arms],
  tick: Int,
) {
  require is_hold(rubber, hold, pushes) and has_no_recoil(hold[0])
  require any i in 0..arm_count { hold[0][i].is_flipped() }
  require 0 <= tick < after_long.size and tick + 20 < after_short.size
  require is_left_alone(rubber, after_short) and after_short[0] == hold[0]
  require is_left_alone(rubber, after_long) and after_long[0] == hold[pushes.size]
  claim if has_same_shape(after_short[tick + 20], after_short[0]) {
    has_same_shape(after_long[tick], after_long[0])
  }

  keeps_memory(rubber, hold, pushes, pushes.size)
  waits_until_overcome(rubber, after_short, tick + 20)
  waits_until_overcome(rubber, after_long, tick)
  late_flips_cost_20_ticks(after_short[0], after_long[0], tick)
}

// One player waits, and the first snap comes at `snap`. The other hurries, which `Toy.tick` claims
// to end as `first_snaps_to` says. From their first snaps on, the two have the same arms.
pub proof fn hurried_pop_is_the_same(rubber: Rubber, patient: [Arms], snap: Int, hasty: [Arms]) {
  require is_left_alone(rubber, patient) and 0 < snap and patient.size == snap + hasty.size
  require has_same_shape(patient[snap - 1], patient[0])
  require not has_same_shape(patient[snap], patient[0])
  require is_left_alone(rubber, hasty) and hasty.size > 0
  require first_snaps_to(rubber, patient[0], hasty[0])
  claim every tick in 0..hasty.size { hasty[tick] == patient[snap + tick] } by {
    stays_in_step(rubber, hasty, patient, snap, tick)
  }

  prove every brink: Arms {
    if creeps_to(rubber, patient[0], brink) and follows_rules(rubber, brink, no_pushes, hasty[0]) {
      hasty[0] == patient[snap]
    }
  } by {
    prove every wait: [Arms] {
      if is_quiet_wait(rubber, wait, patient[0], brink) { hasty[0] == patient[snap] }
    } by {
      has_one_first_snap(rubber, patient, snap, wait, hasty[0])
    }
  }
}

spec fn is_left_alone(rubber: Rubber, history: [Arms]) -> Bool {
  every tick in 1..history.size {
    follows_rules(rubber, history[tick - 1], no_pushes, history[tick])
  }
}

// A hand stays on the cloak. It begins with arms that fit their rubber, as every Cloak's do.
spec fn is_hold(rubber: Rubber, history: [Arms], pushes: [Pushes]) -> Bool {
  history.size == pushes.size + 1 and fits(rubber, history[0]) and every tick in 0..pushes.size {
    is_held(pushes[tick]) and follows_rules(rubber, history[tick], pushes[tick], history[tick + 1])
  }
}

spec fn is_steady_hold(rubber: Rubber, history: [Arms], pushes: [Pushes]) -> Bool {
  is_hold(rubber, history, pushes)
    and every tick in 0..pushes.size { has_same_shape(history[tick], history[tick + 1]) }
}

spec fn has_same_shape(one: Arms, other: Arms) -> Bool {
  every i in 0..arm_count { one[i].is_flipped() == other[i].is_flipped() }
}

spec fn has_no_recoil(arms: Arms) -> Bool {
  every i in 0..arm_count { arms[i].is_flipped() or arms[i] == :normal(0) }
}

spec fn is_quiet_wait(rubber: Rubber, wait: [Arms], start: Arms, end: Arms) -> Bool {
  is_left_alone(rubber, wait)
    and wait.size > 0
    and wait[0] == start
    and wait[wait.size - 1] == end
    and has_same_shape(end, start)
}

// Left alone, the arms go from `start` to `now` without a snap.
pub spec fn creeps_to(rubber: Rubber, start: Arms, now: Arms) -> Bool {
  opaque
  any wait: [Arms] { is_quiet_wait(rubber, wait, start, now) }
}

// Left alone, the arms go from `start` to `now`, and their first snap is in the last tick of that.
pub spec fn first_snaps_to(rubber: Rubber, start: Arms, now: Arms) -> Bool {
  not has_same_shape(now, start) and any brink: Arms {
    creeps_to(rubber, start, brink) and follows_rules(rubber, brink, no_pushes, now)
  }
}
