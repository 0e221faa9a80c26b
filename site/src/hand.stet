// Turns the fingers and keys that are down into a push on each arm.
import ./arm { Force, hardest_push }
import ./cloak { ArmIndex, Pushes, arm_count }
import ./geometry { Point }

// A press builds up to this, which is enough for any one arm, and too little to take a neighbor.
const gentle_push = 480
const press_growth = 24

// A flick is over before the rubber can answer, so a hard one carries on for this many ticks.
const longest_follow_through = 40

// A button's click has no beginning and end of its own, as when a screen reader makes it.
pub type Source = pointer(id: Int) | key(code: Text) | click

// A push on the head bears on all eight arms, as a thumb does on the top of a popping toy.
pub type Target = arm(ArmIndex) | head

type Phase = down | finishing(ticks_left: Int)

type Grip {
  source: Source,
  target: Target,
  // Where a pointer came down in the window, which its drag is measured from.
  start: Point?,
  phase: Phase = :down,
  press: Int where 0 <= it <= gentle_push = 0,
  drag: Force = 0,
  // The ticks that it would carry on for if it lifted now. They run out while the finger keeps
  // still.
  follow_through: Int where 0 <= it <= longest_follow_through = 0,
}

// Shift is the keyboard's drag.
fn Grip.force(self, is_shift_down: Bool) -> Force {
  if is_shift_down and @source is :key(_) and @phase == :down { return hardest_push }
  min(@press + @drag, hardest_push)
}

fn Grip.is_down(self, source: Source) -> Bool { @phase == :down and @source == source }

fn Grip.bears_on(self, index: ArmIndex) -> Bool { @target == :head or @target == :arm(index) }

pub type Hand { grips: List<Grip> = [], pub is_shift_down: Bool = false }

pub fn Hand.new() -> Hand { Hand {} }

pub fn Hand.is_down(self, source: Source) -> Bool { @grips.any(grip => grip.is_down(source)) }

pub fn Hand.has_grip(self) -> Bool { not @grips.is_empty() }

pub fn Hand.has_pointer(self) -> Bool { @grips.any(grip => grip.source is :pointer(_)) }

// This is none unless the source is a pointer that's down.
pub fn Hand.start_of(self, source: Source) -> Point? {
  (try @grips.first_where(grip => grip.is_down(source))).start
}

// A key that repeats, or a pointer whose release was lost, still has only one grip.
pub fn Hand.grab(edit self, take source: Source, target: Target, start: Point? = none) {
  if @grips.find_where(grip => grip.is_down(source) and grip.target == target) is some(index) {
    @grips[index].start = start
    return
  }

  @cancel(source)
  @grips.push(Grip { source, target, start })
}

pub fn Hand.drag(edit self, source: Source, force: Force) {
  for edit grip in @grips {
    if not grip.is_down(source) { continue }
    longest = min(force / 12, longest_follow_through)
    grip.follow_through = (grip.follow_through + force - grip.drag).clamp(0, longest)
    grip.drag = force
  }
}

// A finger that lifts too soon only dents the rubber. A key or a click can't be felt in that way,
// so it always finishes its press.
pub fn Hand.release(edit self, source: Source, finishes_press: Bool = false) {
  for edit grip in @grips {
    if not grip.is_down(source) { continue }
    rest_of_press = if finishes_press { (gentle_push - grip.press) / press_growth } else { 0 }
    grip.phase = :finishing(max(rest_of_press, grip.follow_through))
  }
}

pub fn Hand.release_keys(edit self) {
  for source in @grips.map(grip => grip.source) {
    if source is :key(_) { @release(source, finishes_press: true) }
  }
}

pub fn Hand.cancel(edit self, source: Source) { @grips.retain(grip => not grip.is_down(source)) }

spec fn is_under_key(grips: [Grip], index: ArmIndex) -> Bool {
  any grip in grips {
    grip.source is :key(_)
      and grip.phase == :down
      and (grip.target == :head or grip.target == :arm(index))
  }
}

// Moves on by one tick, and gives the pushes during it.
pub fn Hand.tick(edit self) -> Pushes {
  // An arm is pushed just when a grip is on it or on the head.
  claim every i in 0..arm_count {
    (result[i] > 0) == any grip in @grips { grip.target == :head or grip.target == :arm(i) }
  }

  // Shift gives the hardest push to each arm that a key is holding down. Fingers don't add up, so
  // without a drag no other push is harder than a plain press.
  claim every i in 0..arm_count {
    if old @is_shift_down and is_under_key(@grips, i) {
      result[i] == 1000
    } else {
      result[i] <= 480 or any grip in @grips { grip.drag > 0 }
    }
  }

  @grips.retain(grip => grip.phase != :finishing(0))
  for edit grip in @grips {
    grip.press = min(grip.press + press_growth, gentle_push)
    grip.follow_through = max(grip.follow_through - 1, 0)
    if grip.phase is :finishing(ticks_left) { grip.phase = :finishing(ticks_left - 1) }
  }

  @pushes()
}

fn Hand.pushes(self) -> Pushes {
  var pushes = cloak.no_pushes
  for grip in @grips {
    for index in 0..arm_count {
      if grip.bears_on(index) {
        pushes[index] = max(pushes[index], grip.force(@is_shift_down))
      }
    }
  }

  pushes
}
