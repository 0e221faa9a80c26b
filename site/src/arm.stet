// The rules for one arm. Forces are in thousandths of the hardest push, energy is in millijoules,
// and time moves in ticks. They're all whole numbers, so that the books balance exactly.
import ./rubber { Rubber }
import ./rules

pub const tick_seconds = 0.01
pub const hardest_push = 1000

const first_recoil = 150
const recoil_fade = 30

// A tug takes a few ticks to build up, which is why a rush can be seen running round the cloak.
const tug_growth = 120

pub type Force = Int where 0 <= it <= hardest_push
pub type Memory = Int where 0 <= it <= Rubber.tough.most_memory

pub data Stretch {
  // How hard the rubber resists going home.
  memory: Memory,
  energy: Int where 0 <= it <= Rubber.tough.most_energy,
  // How much of the hand's push has reached this arm through the web.
  tug: Force,
}

// An arm that has just snapped home recoils, and that jolts its neighbors.
pub type Arm = normal(recoil: Force) | flipped(Stretch)

// Everything that acts on an arm during one tick.
pub data Setting {
  rubber: Rubber,
  push: Force,
  stiffness: Force,
  left: Arm,
  right: Arm,
  // Whether a hand is anywhere on the cloak.
  is_held: Bool,
  // The most that any arm has, which an arm shares as it turns out.
  cloak_memory: Memory,
}

pub fn Arm.is_flipped(self) -> Bool { self is :flipped(_) }

pub fn Arm.energy(self) -> Int {
  if self is :flipped(stretch) { stretch.energy } else { 0 }
}

pub fn Arm.memory(self) -> Memory {
  if self is :flipped(stretch) { stretch.memory } else { 0 }
}

fn Arm.tug(self) -> Force {
  if self is :flipped(stretch) { stretch.tug } else { 0 }
}

// How hard a neighbor pulls an arm toward its other shape. The web between two flipped arms is
// still stretched, and that slight pull is what finally pops a cloak that's wholly inside out.
pub fn pull(arm: Arm, neighbor: Arm, is_held: Bool) -> Int {
  claim result == rules.pull_on(arm, neighbor, is_held)
  claim result >= 0
  claim (result == 0) == (not arm.is_flipped() and not neighbor.is_flipped())

  match (arm, neighbor) {
    (:normal(_), :normal(_)) => 0
    (:normal(_), :flipped(stretch)) => if is_held { 170 + stretch.tug * 2 / 5 } else { 170 }
    (:flipped(_), :normal(recoil)) => 40 + recoil
    (:flipped(_), :flipped(_)) => 20
  }
}

// The force toward the arm's other shape. A finger anywhere on the cloak pins every flipped arm.
pub fn Arm.load(self, setting: Setting) -> Int {
  pulls = pull(self, setting.left, setting.is_held) + pull(self, setting.right, setting.is_held)
  if @is_flipped() and setting.is_held { 0 } else { setting.push + pulls }
}

pub fn Arm.resistance(self, setting: Setting) -> Int {
  if self is :flipped(stretch) { stretch.memory } else { setting.stiffness }
}

// The arm as it is one tick later.
pub fn Arm.next(self, setting: Setting) -> Arm {
  gives_way = @load(setting) > @resistance(setting)
  match self {
    :normal(_) if gives_way => {
      memory = max(setting.cloak_memory, setting.rubber.first_memory)
      :flipped(Stretch { memory, energy: setting.rubber.first_energy, tug: 0 })
    }
    :normal(recoil) => :normal(max(recoil - recoil_fade, 0))
    :flipped(_) if gives_way => :normal(first_recoil)
    :flipped(stretch) if setting.is_held => :flipped(stretch.held(setting))
    :flipped(stretch) => :flipped(Stretch { ..stretch, memory: stretch.memory - 1, tug: 0 })
  }
}

fn Stretch.held(self, setting: Setting) -> Stretch {
  passed_on = max(setting.left.tug(), setting.right.tug()) * 9 / 10
  Stretch {
    memory: min(@memory + 1, setting.rubber.most_memory),
    energy: min(@energy + 1, setting.rubber.most_energy),
    tug: min(@tug + tug_growth, max(setting.push, passed_on)),
  }
}
