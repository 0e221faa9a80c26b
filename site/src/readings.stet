// What the page says about the squid, in words and figures.
import ./animal { Animal }
import ./cloak { ArmIndex, arm_count }
import ./rubber { Rubber }
import ./swim { meters_per_unit }
import ./toy { Toy }

pub fn joules(millijoules: Int) -> Text { "{(F64(millijoules) / 1000).to_fixed(2)} J" }

pub fn meters(tenths: Int) -> Text { "{tenths / 10}.{tenths % 10} m" }

pub fn best(tenths: Int) -> Text {
  if tenths == 0 { "none yet" } else { meters(tenths) }
}

pub fn choice(in_use: Rubber, chosen: Rubber) -> Text {
  if chosen == in_use { in_use.title } else { "{in_use.title}, then {chosen.title}" }
}

// For a normal arm, this is how near it is to giving way. For a flipped one, it's the memory left.
pub fn gauge_percent(squid: Toy, index: ArmIndex) -> Int {
  limb = squid.cloak.arms[index]
  if limb.is_flipped() { return 100 * limb.memory() / squid.cloak.rubber.most_memory }
  setting = squid.cloak.setting(index, squid.pushes)
  min(100 * limb.load(setting) / setting.stiffness, 100)
}

pub fn hint(squid: Toy, animal: Animal, can_drag: Bool) -> Text {
  if animal.phase != :hiding { return "{animal.species.title}! {animal.species.fact}" }
  if squid.is_held() { return hint_while_held(squid, can_drag) }
  if squid.cloak.flipped_count() > 0 { return "It's creeping back. Wait for it…" }
  if squid.swim.energy > 0 { return "Pop!" }
  if squid.pop.snaps > 0 { return directions(squid, animal) }
  "Grab an arm and drag it up, until the cloak snaps inside out."
}

fn directions(squid: Toy, animal: Animal) -> Text {
  glimmer = "Something glimmers {(animal.distance(squid.swim) * meters_per_unit).to_fixed(1)} m"
  match animal.side(squid.swim) {
    :ahead => "{glimmer} ahead. A longer hold makes a bigger pop."
    :left => "{glimmer} away. Pop just arm 2 or 3 to turn toward it."
    :right => "{glimmer} away. Pop just arm 6 or 7 to turn toward it."
  }
}

fn hint_while_held(squid: Toy, can_drag: Bool) -> Text {
  flipped = squid.cloak.flipped_count()
  if flipped == 0 { return "Keep pushing…" }
  if flipped < arm_count {
    advice = if can_drag { "Drag farther" } else { "Hold Shift" }
    return "The next arms are straining. {advice}, and they'll follow."
  }

  if squid.cloak.stored() < squid.cloak.most_stored() {
    return "Inside out! Keep holding. The rubber remembers."
  }

  "That's all it can store. Let go!"
}
