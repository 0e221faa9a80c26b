// The ring of eight arms, and the books that account for its energy. The brief's rules are the
// claims in this file.
import ./arm { Arm, Force, Setting }

pub const arm_count = 8
pub const most_stored = arm_count * arm.most_energy

pub type ArmIndex = Int where 0 <= it < arm_count
pub type Arms = [Arm; arm_count]
pub type Pushes = [Force; arm_count]

pub const no_pushes: Pushes = [0; arm_count]

// No two arms are quite alike, so a rush can stall on one side and carry on round the other.
const stiffness: [Force; arm_count] = [400, 385, 425, 395, 440, 380, 430, 410]

// A change of one arm. An arm that snaps home gives up what it had stored.
pub data Flash { arm: ArmIndex, is_snap: Bool, stored: Int, released: Int }
  where 0 <= released <= stored

pub type Cloak {
  pub readonly arms: Arms = [Arm.normal(0); arm_count],
  pub readonly work_done: Int = 0,
  pub readonly released: Int = 0,
  lost_as_heat: Int = 0,
}
  // All the work that a hand ever did is still in the rubber, was released, or warmed the sea.
  claim @work_done == @arms.sum(it => it.energy()) + @released + @lost_as_heat
  claim @released >= 0 and @lost_as_heat >= 0

pub fn Cloak.new() -> Cloak { Cloak {} }

pub fn Cloak.stored(self) -> Int { @arms.sum(it => it.energy()) }

pub fn Cloak.flipped_count(self) -> Int { @arms.count(it => it.is_flipped()) }

pub fn is_held(pushes: Pushes) -> Bool {
  claim result == (pushes != [0; arm_count])

  pushes.any(push => push > 0)
}

pub fn Cloak.setting(self, index: ArmIndex, pushes: Pushes) -> Setting {
  Setting {
    push: pushes[index],
    stiffness: stiffness[index],
    left: @arms[(index + arm_count - 1) % arm_count],
    right: @arms[(index + 1) % arm_count],
    is_held: is_held(pushes),
  }
}

spec fn left_of(arms: Arms, index: ArmIndex) -> Arm {
  arms[if index == 0 { 7 } else { index - 1 }]
}

spec fn right_of(arms: Arms, index: ArmIndex) -> Arm {
  arms[if index == 7 { 0 } else { index + 1 }]
}

spec fn tug_of(limb: Arm) -> Int {
  if limb is :flipped(stretch) { stretch.tug } else { 0 }
}

// The pulls that README.md gives. This mustn't call `arm.pull`, or a slip there would be here too.
spec fn pull_on(limb: Arm, neighbor: Arm, is_touched: Bool) -> Int {
  match neighbor {
    :normal(recoil) => if limb is :flipped(_) { 40 + recoil } else { 0 }
    :flipped(_) if limb is :flipped(_) => 20
    :flipped(stretch) => 170 + if is_touched { stretch.tug * 2 / 5 } else { 0 }
  }
}

// The brief's rule for a flip. A push helps an arm to turn out, and works against its coming home.
spec fn is_overcome(arms: Arms, pushes: Pushes, index: ArmIndex) -> Bool {
  is_touched = any push in pushes { push > 0 }
  pulls = pull_on(arms[index], left_of(arms, index), is_touched)
    + pull_on(arms[index], right_of(arms, index), is_touched)
  match arms[index] {
    :normal(_) => pushes[index] + pulls > stiffness[index]
    :flipped(stretch) => pulls - pushes[index] > stretch.memory
  }
}

// A tug builds up to the push on its arm, or to nine tenths of a neighbor's tug. Only an arm that's
// held inside out has one.
spec fn next_tug(arms: Arms, pushes: Pushes, index: ArmIndex) -> Int {
  stays_out =
    arms[index] is :flipped(_) and (pushes[index] > 0 or not is_overcome(arms, pushes, index))
  if not stays_out or not is_held(pushes) { return 0 }
  passed_on = max(tug_of(left_of(arms, index)), tug_of(right_of(arms, index))) * 9 / 10
  min(tug_of(arms[index]) + 120, max(pushes[index], passed_on))
}

// These two are about an arm that ends the tick flipped.
spec fn gain(limb: Arm, is_touched: Bool) -> Int {
  :flipped(stretch) = limb else return 200
  if is_touched and stretch.energy < 500 { 1 } else { 0 }
}

spec fn next_memory(limb: Arm, is_touched: Bool) -> Int {
  :flipped(stretch) = limb else return 180
  if is_touched { min(stretch.memory + 1, 480) } else { stretch.memory - 1 }
}

pub spec fn has_changed(before: Cloak, after: Cloak, index: ArmIndex) -> Bool {
  (before.arms[index] is :flipped(_)) != (after.arms[index] is :flipped(_))
}

// Moves every arm on by one tick. Each sees its neighbors as they were before the tick, so the
// order of the arms makes no difference.
pub fn Cloak.tick(edit self, pushes: Pushes) -> List<Flash> {
  // An arm changes exactly when its resistance is overcome, unless a finger pins it inside out.
  claim every i in 0..arm_count {
    has_changed(old self, self, i)
      == (is_overcome(old @arms, pushes, i) and not ((old @arms)[i].is_flipped() and pushes[i] > 0))
  }

  // A pull depends on a tug or a recoil, so the rule for a flip is only as good as these two.
  claim every i in 0..arm_count { tug_of(@arms[i]) == next_tug(old @arms, pushes, i) }
  claim every i in 0..arm_count {
    if @arms[i] is :normal(recoil) {
      recoil == if (old @arms)[i] is :normal(earlier) { max(earlier - 30, 0) } else { 150 }
    }
  }

  // No arm turns out for next to nothing. It takes a firm push, two flipped neighbors, or one
  // that's being dragged harder than a plain press.
  claim every i in 0..arm_count {
    if @arms[i].is_flipped() and not (old @arms)[i].is_flipped() {
      match (left_of(old @arms, i), right_of(old @arms, i)) {
        (:normal(_), :normal(_)) => pushes[i] > 380
        (:flipped(one), :normal(_)) | (:normal(_), :flipped(one)) => pushes[i] > 0 or one.tug > 480
        (:flipped(_), :flipped(_)) => is_held(pushes)
      }
    }
  }

  // A plain press is enough for any arm, whatever its neighbors do.
  claim every i in 0..arm_count {
    if pushes[i] >= 480 { @arms[i].is_flipped() }
  }

  // Each change makes exactly one flash, and nothing else makes any.
  claim every i in 0..arm_count {
    result.count(flash => flash.arm == i) == if has_changed(old self, self, i) { 1 } else { 0 }
  }

  // A snap never releases more than its arm had stored.
  claim every flash in result {
    flash.is_snap == (old @arms)[flash.arm].is_flipped()
      and flash.released <= flash.stored
      and flash.stored == (old @arms)[flash.arm].energy()
  }

  claim every flash in result { flash.released == flash.stored * 9 / 10 }
  claim @released == old @released + result.sum(flash => flash.released)

  // There's no perpetual motion. Left alone, the cloak gains no energy and no arm turns out, and
  // every arm that's still flipped is nearer to its snap.
  claim if not is_held(pushes) { @work_done == old @work_done }
  claim every i in 0..arm_count {
    if not is_held(pushes) and @arms[i].is_flipped() {
      (old @arms)[i].is_flipped() and @arms[i].memory() < (old @arms)[i].memory()
    }
  }

  // An arm gains only what turning out or being held gives it, and only that counts as work.
  claim every i in 0..arm_count {
    if @arms[i] is :flipped(stretch) {
      stretch.memory == next_memory((old @arms)[i], is_held(pushes))
        and stretch.energy == (old @arms)[i].energy() + gain((old @arms)[i], is_held(pushes))
    }
  }

  claim @work_done - old @work_done == range_list(0, arm_count).sum(i => {
    if @arms[i].is_flipped() { gain((old @arms)[i], is_held(pushes)) } else { 0 }
  })

  before = copy self
  var flashes = List<Flash>()
  for index in 0..arm_count {
    next = before.arms[index].next(before.setting(index, pushes))
    if @replace_arm(index, next) is some(flash) { flashes.push(flash) }
  }

  flashes
}

// Puts an arm's new state in place, and enters the difference in the books.
fn Cloak.replace_arm(edit self, index: ArmIndex, next: Arm) -> Flash? {
  previous = replace(edit @arms[index], next)
  stored = previous.energy()
  if previous.is_flipped() and not next.is_flipped() {
    released = stored * 9 / 10
    @released += released
    @lost_as_heat += stored - released
    return Flash { arm: index, is_snap: true, stored, released }
  }

  @work_done += next.energy() - stored
  if previous.is_flipped() == next.is_flipped() { return none }
  Flash { arm: index, is_snap: false, stored: 0, released: 0 }
}
