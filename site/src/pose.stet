// How far each arm looks bent. The cloak decides when an arm flips, and these springs only chase
// what it decided, so no wobble here can change an arm or make a flash.
import ./arm { tick_seconds }
import ./cloak { ArmIndex, Cloak, Pushes, arm_count, no_pushes }
import ./geometry { mix, ramp }

// A bend of 0 is the smooth dome, and 1 is wrapped tightly inside out. Rubber can't rest between
// these two brinks.
const outward_brink = 0.3
const homeward_brink = 0.6

pub data Bend { root: F64 = 0, tip: F64 = 0 }

type Spring { position: F64 = 0, speed: F64 = 0 }

fn Spring.chase(edit self, goal: F64, stiffness: F64, damping: F64) {
  @speed += (stiffness * (goal - @position) - damping * @speed) * tick_seconds
  @position += @speed * tick_seconds
}

// A tip is softer than its root, so it lags behind and then whips past.
pub type Pose {
  roots: [Spring; arm_count] = [Spring {}; arm_count],
  tips: [Spring; arm_count] = [Spring {}; arm_count],
  pub readonly seconds: F64 = 0,
}

pub fn Pose.new() -> Pose { Pose {} }

pub fn Pose.bend(self, index: ArmIndex) -> Bend {
  Bend { root: @roots[index].position, tip: @tips[index].position }
}

pub fn Pose.mean_bend(self) -> F64 { @roots.sum(root => root.position) / F64(arm_count) }

pub fn Pose.tick(edit self, cloak: Cloak, pushes: Pushes) {
  @seconds += tick_seconds
  for index in 0..arm_count {
    goal = resting_bend(cloak, index, pushes)
    is_flipped = cloak.arms[index].is_flipped()
    nerves = if is_flipped { 1 - ramp(homeward_brink, homeward_brink + 0.16, goal) } else { 0.0 }
    tremble = 0.2 * nerves * (@seconds * 55 + F64(index) * 2.4).sin()
    sway = 0.035 * (@seconds * 1.5).sin() + 0.03 * (@seconds * 1.1 + F64(index) * 1.57).sin()
    @roots[index].chase(goal, 900, 30)
    @tips[index].chase(goal + tremble + sway, 380, 13)
  }
}

// Puts each arm where a wait would have left it, when that wait is skipped.
pub fn Pose.settle(edit self, cloak: Cloak) {
  for index in 0..arm_count {
    @roots[index] = Spring { position: resting_bend(cloak, index, no_pushes) }
    @tips[index] = @roots[index]
  }
}

// A normal arm lifts with its load. A flipped one sags as its memory fades, faster near the end.
fn resting_bend(cloak: Cloak, index: ArmIndex, pushes: Pushes) -> F64 {
  setting = cloak.setting(index, pushes)
  load = F64(cloak.arms[index].load(setting))
  resistance = F64(cloak.arms[index].resistance(setting))
  if not cloak.arms[index].is_flipped() { return outward_brink * min(load / resistance, 1.0) }
  mix(1, homeward_brink, (min(load - resistance, 0.0) / 130).exp())
}
