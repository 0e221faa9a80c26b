// The ring of eight arms, and the books that account for its energy. The brief's rules are the
// claims in this file.
import ./arm { Arm, Force, Memory, Setting }
import ./histories
import ./rubber { Rubber }
import ./rules { fits, follows_rules, gain, left_of, right_of }

pub const arm_count = 8

pub type ArmIndex = Int where 0 <= it < arm_count
pub type Arms = [Arm; arm_count]
pub type Pushes = [Force; arm_count]

pub const no_pushes: Pushes = [0; arm_count]

// No two arms are quite alike, so a rush can stall on one side and carry on round the other.
const stiffness: [Force; arm_count] = [400, 385, 425, 395, 440, 380, 430, 410]

// A change of one arm. An arm that snaps home gives up what it had stored.
pub data Flash { arm: ArmIndex, is_snap: Bool, stored: Int, released: Int }
  where 0 <= released <= stored

pub type Cloak {
  pub readonly rubber: Rubber,
  pub readonly arms: Arms = [Arm.normal(0); arm_count],
  pub readonly work_done: Int = 0,
  pub readonly released: Int = 0,
  lost_as_heat: Int = 0,
}
  // All the work that a hand ever did is still in the rubber, was released, or warmed the sea.
  claim @work_done == @arms.sum(it => it.energy()) + @released + @lost_as_heat
  claim 0 <= @released <= @work_done and @lost_as_heat >= 0
  claim fits(@rubber, @arms)

pub fn Cloak.new(rubber: Rubber = :classic) -> Cloak { Cloak { rubber } }

pub fn Cloak.stored(self) -> Int { @arms.sum(it => it.energy()) }

pub fn Cloak.most_stored(self) -> Int { arm_count * @rubber.most_energy }

pub fn Cloak.flipped_count(self) -> Int { @arms.count(it => it.is_flipped()) }

pub fn Cloak.change_rubber(edit self, rubber: Rubber) {
  proved require every limb in @arms { limb is :normal(_) }

  @rubber = rubber
}

fn Cloak.memory(self) -> Memory {
  var most: Memory = 0
  for limb in @arms { most = max(most, limb.memory()) }
  most
}

pub fn is_held(pushes: Pushes) -> Bool {
  claim result == (pushes != [0; arm_count])

  pushes.any(push => push > 0)
}

pub fn Cloak.setting(self, index: ArmIndex, pushes: Pushes) -> Setting {
  Setting {
    rubber: @rubber,
    push: pushes[index],
    stiffness: stiffness[index] + @rubber.extra_stiffness,
    left: @arms[(index + arm_count - 1) % arm_count],
    right: @arms[(index + 1) % arm_count],
    is_held: is_held(pushes),
    cloak_memory: @memory(),
  }
}

pub spec fn has_changed(before: Cloak, after: Cloak, index: ArmIndex) -> Bool {
  (before.arms[index] is :flipped(_)) != (after.arms[index] is :flipped(_))
}

// Moves every arm on by one tick. Each sees its neighbors as they were before the tick, so the
// order of the arms makes no difference.
pub fn Cloak.tick(edit self, pushes: Pushes) -> List<Flash> {
  claim @rubber == old @rubber and follows_rules(@rubber, old @arms, pushes, @arms)

  // No arm turns out for next to nothing. It takes a firm push, two flipped neighbors, or one
  // that's being dragged harder than a plain press.
  claim every i in 0..arm_count {
    if @arms[i].is_flipped() and not (old @arms)[i].is_flipped() {
      match (left_of(old @arms, i), right_of(old @arms, i)) {
        (:normal(_), :normal(_)) => pushes[i] > if @rubber == :tough { 415 } else { 380 }
        (:flipped(one), :normal(_)) | (:normal(_), :flipped(one)) => pushes[i] > 0 or one.tug > 480
        (:flipped(_), :flipped(_)) => is_held(pushes)
      }
    }
  }

  // A plain press is enough for any arm, whatever its neighbors do.
  claim every i in 0..arm_count {
    if pushes[i] >= 480 { @arms[i].is_flipped() }
  }

  // A hold is never forgotten. No arm turns out with less memory than another already had.
  claim every i in 0..arm_count {
    if @arms[i].is_flipped() and not (old @arms)[i].is_flipped() {
      every other in old @arms { @arms[i].memory() >= other.memory() }
    }
  }

  // Each change makes exactly one flash, and nothing else makes any.
  claim every i in 0..arm_count {
    result.count(flash => flash.arm == i) == if has_changed(old self, self, i) { 1 } else { 0 }
  }

  // A snap never releases more than its arm had stored.
  claim every flash in result {
    flash.is_snap == (old @arms)[flash.arm].is_flipped()
      and flash.released <= flash.stored
      and flash.stored == (old @arms)[flash.arm].energy()
  }

  claim every flash in result { flash.released == flash.stored * 9 / 10 }
  claim @released == old @released + result.sum(flash => flash.released)

  // There's no perpetual motion. Left alone, the cloak gains no energy and no arm turns out, and
  // every arm that's still flipped is nearer to its snap.
  claim if not is_held(pushes) { @work_done == old @work_done }
  claim every i in 0..arm_count {
    if not is_held(pushes) and @arms[i].is_flipped() {
      (old @arms)[i].is_flipped() and @arms[i].memory() < (old @arms)[i].memory()
    }
  }

  // Nor can a hand that stays on the cloak keep it going. Nothing is released until it's let go,
  // and each flash uses up one of the normal arms, so a hold makes at most eight.
  claim if is_held(pushes) { @released == old @released }
  claim if is_held(pushes) { @flipped_count() == old @flipped_count() + result.size }

  // Only what the rules give an arm counts as work.
  claim @work_done - old @work_done == range_list(0, arm_count).sum(i => {
    if @arms[i].is_flipped() { gain(@rubber, (old @arms)[i], is_held(pushes)) } else { 0 }
  })

  before = copy self
  var flashes = List<Flash>()
  for index in 0..arm_count {
    next = before.arms[index].next(before.setting(index, pushes))
    spec work_before = @work_done
    if @replace_arm(index, next) is some(flash) { flashes.push(flash) }

    // The sum of the work is slow to prove unless each arm's share is known.
    prove @work_done - work_before
      == if next.is_flipped() { gain(@rubber, before.arms[index], is_held(pushes)) } else { 0 }
  }

  // This makes the proof of `follows_rules` quicker.
  prove every i in 0..arm_count { @arms[i] == before.arms[i].next(before.setting(i, pushes)) }
  flashes
}

// Leaves the cloak alone until its next snap is one tick away. It creeps through the same ticks as
// it would have in a wait, so the pop can't come out differently.
pub fn Cloak.skip_wait(edit self) {
  claim histories.creeps_to(@rubber, old @arms, @arms)
  claim @flipped_count() == 0 or any i in 0..arm_count {
    @arms[i].is_flipped() and rules.is_overcome(@rubber, @arms, no_pushes, i)
  }

  // It flips no arm and changes no energy.
  claim identical(self, Cloak { ..old self, arms: @arms }) and is_as_loaded(@arms, old @arms)
  claim terminates

  proof histories.begins_to_creep(@rubber, @arms)
  while @flipped_count() > 0 {
    invariant histories.creeps_to(@rubber, old @arms, @arms)
    invariant identical(self, Cloak { ..old self, arms: @arms }) and is_as_loaded(@arms, old @arms)
    decreases @arms.sum(it => it.memory())

    var later = copy self
    if not later.tick(no_pushes).is_empty() { return }
    proof histories.creeps_on(@rubber, old @arms, @arms, later.arms)
    self = later
  }
}

spec fn is_as_loaded(one: Arms, other: Arms) -> Bool {
  every i in 0..arm_count {
    one[i].is_flipped() == other[i].is_flipped() and one[i].energy() == other[i].energy()
  }
}

// Puts an arm's new state in place, and enters the difference in the books.
fn Cloak.replace_arm(edit self, index: ArmIndex, next: Arm) -> Flash? {
  proved require next.memory() <= @rubber.most_memory and next.energy() <= @rubber.most_energy

  previous = replace(edit @arms[index], next)
  stored = previous.energy()
  if previous.is_flipped() and not next.is_flipped() {
    released = stored * 9 / 10
    @released += released
    @lost_as_heat += stored - released
    return Flash { arm: index, is_snap: true, stored, released }
  }

  @work_done += next.energy() - stored
  if previous.is_flipped() == next.is_flipped() { return none }
  Flash { arm: index, is_snap: false, stored: 0, released: 0 }
}
