// What a tick does to the arms, as README.md gives it. None of this runs: `Cloak.tick` is proved to
// follow it. The numbers are written out again on purpose, so that a slip in the code's is caught.
import ./arm { Arm }
import ./cloak { ArmIndex, Arms, Pushes, arm_count }
import ./rubber { Rubber }

const stiffness = [400, 385, 425, 395, 440, 380, 430, 410]

data Limits { first: Int, most: Int }

table memory_of(rubber: Rubber) -> Limits {
  :classic => Limits { first: 180, most: 480 }
  :quick   => Limits { first: 100, most: 200 }
  :tough   => Limits { first: 240, most: 640 }
}

table energy_of(rubber: Rubber) -> Limits {
  :classic => Limits { first: 200, most: 500 }
  :quick   => Limits { first: 100, most: 200 }
  :tough   => Limits { first: 400, most: 800 }
}

// No arm has more memory or energy than its rubber can hold.
pub spec fn fits(rubber: Rubber, arms: Arms) -> Bool {
  every i in 0..arm_count {
    arms[i].memory() <= memory_of(rubber).most and arms[i].energy() <= energy_of(rubber).most
  }
}

pub spec fn left_of(arms: Arms, index: ArmIndex) -> Arm {
  arms[if index == 0 { 7 } else { index - 1 }]
}

pub spec fn right_of(arms: Arms, index: ArmIndex) -> Arm {
  arms[if index == 7 { 0 } else { index + 1 }]
}

spec fn tug_of(limb: Arm) -> Int {
  if limb is :flipped(stretch) { stretch.tug } else { 0 }
}

// The pulls that README.md gives. This mustn't call `arm.pull`, or a slip there would be here too.
pub spec fn pull_on(limb: Arm, neighbor: Arm, is_held: Bool) -> Int {
  match neighbor {
    :normal(recoil) => if limb is :flipped(_) { 40 + recoil } else { 0 }
    :flipped(_) if limb is :flipped(_) => 20
    :flipped(stretch) => 170 + if is_held { stretch.tug * 2 / 5 } else { 0 }
  }
}

// The brief's rule for a flip. A push helps an arm to turn out, and works against its coming home.
pub spec fn is_overcome(rubber: Rubber, arms: Arms, pushes: Pushes, index: ArmIndex) -> Bool {
  is_held = cloak.is_held(pushes)
  pulls = pull_on(arms[index], left_of(arms, index), is_held)
    + pull_on(arms[index], right_of(arms, index), is_held)
  match arms[index] {
    :normal(_) => pushes[index] + pulls > stiffness[index] + if rubber == :tough { 35 } else { 0 }
    :flipped(stretch) => pulls - pushes[index] > stretch.memory
  }
}

// An arm changes exactly when its resistance is overcome, unless it's being held inside out.
spec fn ends_flipped(rubber: Rubber, arms: Arms, pushes: Pushes, index: ArmIndex) -> Bool {
  match arms[index] {
    :normal(_) => is_overcome(rubber, arms, pushes, index)
    :flipped(_) => cloak.is_held(pushes) or not is_overcome(rubber, arms, pushes, index)
  }
}

spec fn next_recoil(limb: Arm) -> Int {
  if limb is :normal(recoil) { max(recoil - 30, 0) } else { 150 }
}

// A tug builds up to the push on its arm, or to nine tenths of a neighbor's tug. Only an arm that's
// held inside out has one.
spec fn next_tug(arms: Arms, pushes: Pushes, index: ArmIndex) -> Int {
  if arms[index] is :normal(_) or not cloak.is_held(pushes) { return 0 }
  passed_on = max(tug_of(left_of(arms, index)), tug_of(right_of(arms, index))) * 9 / 10
  min(tug_of(arms[index]) + 120, max(pushes[index], passed_on))
}

// These two are about an arm that ends the tick flipped.
pub spec fn gain(rubber: Rubber, limb: Arm, is_held: Bool) -> Int {
  :flipped(stretch) = limb else return energy_of(rubber).first
  if is_held and stretch.energy < energy_of(rubber).most { 1 } else { 0 }
}

spec fn is_next_memory(
  rubber: Rubber,
  arms: Arms,
  index: ArmIndex,
  is_held: Bool,
  memory: Int,
) -> Bool {
  :flipped(stretch) = arms[index] else return is_shared_memory(rubber, arms, memory)
  most = memory_of(rubber).most
  memory == if is_held { min(stretch.memory + 1, most) } else { stretch.memory - 1 }
}

// An arm turns out with the most memory that any arm has, or with its rubber's first if that's
// more.
spec fn is_shared_memory(rubber: Rubber, arms: Arms, memory: Int) -> Bool {
  first = memory_of(rubber).first
  memory >= first
    and (every i in 0..arm_count { memory >= arms[i].memory() })
    and (memory == first or any i in 0..arm_count { memory == arms[i].memory() })
}

// All that one tick does to the arms.
pub spec fn follows_rules(rubber: Rubber, before: Arms, pushes: Pushes, after: Arms) -> Bool {
  every i in 0..arm_count {
    (after[i] is :flipped(_)) == ends_flipped(rubber, before, pushes, i) and match after[i] {
      :normal(recoil) => recoil == next_recoil(before[i])
      :flipped(stretch) => is_next_memory(rubber, before, i, cloak.is_held(pushes), stretch.memory)
        and stretch.energy == before[i].energy() + gain(rubber, before[i], cloak.is_held(pushes))
        and stretch.tug == next_tug(before, pushes, i)
    }
  }
}
