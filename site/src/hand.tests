import ./cloak { Cloak }

const finger = Source.pointer(1)
const thumb = Source.pointer(2)

fn after(edit hand: Hand, ticks: Int) -> Pushes {
  for _ in 1..ticks { _ = hand.tick() }
  hand.tick()
}

test "a press builds up on its own arm, and stops when it's let go" {
  var hand = Hand()
  hand.grab(finger, :arm(2))
  expect after(edit hand, 5) == [0, 0, 120, 0, 0, 0, 0, 0]
  expect after(edit hand, 100) == [0, 0, 480, 0, 0, 0, 0, 0]
  hand.release(finger)
  expect hand.tick() == cloak.no_pushes
}

test "a push on the head bears on every arm" {
  var hand = Hand()
  hand.grab(finger, :head)
  expect after(edit hand, 20) == [480; 8]
}

test "a drag pushes harder, and follows through unless it's canceled" {
  var hand = Hand()
  hand.grab(finger, :arm(0))
  hand.grab(thumb, :arm(1))
  hand.drag(finger, 900)
  hand.drag(thumb, 100)
  expect after(edit hand, 20) == [1000, 580, 0, 0, 0, 0, 0, 0]
  hand.release(finger)
  hand.cancel(thumb)
  expect hand.tick() == [1000, 0, 0, 0, 0, 0, 0, 0]

  // Half of its 40 ticks ran out while it kept still.
  expect after(edit hand, 19)[0] == 1000
  expect hand.tick() == cloak.no_pushes
}

test "a hard flick follows through for 40 ticks, even after a long press" {
  var hand = Hand()
  hand.grab(finger, :arm(0))
  _ = after(edit hand, each(1, 100))
  hand.drag(finger, 900)
  hand.release(finger)
  expect after(edit hand, 40)[0] == 1000
  expect hand.tick() == cloak.no_pushes
}

test "a tapped key finishes its press" {
  var hand = Hand()
  hand.grab(:key("Digit1"), :arm(0))
  hand.release(:key("Digit1"), finishes_press: true)
  expect after(edit hand, 20)[0] == 480
  expect hand.tick() == cloak.no_pushes
}

test "grabbing twice leaves one grip, which one release ends" {
  var hand = Hand()
  hand.grab(finger, :arm(0))
  _ = hand.tick()
  hand.grab(finger, :arm(0))
  expect hand.tick()[0] == 48
  hand.grab(finger, :arm(1))
  expect hand.tick() == [0, 24, 0, 0, 0, 0, 0, 0]
  hand.release(finger)
  expect hand.tick() == cloak.no_pushes
}

test "a drag is measured from its pointer's latest press, and only while that's down" {
  (first, latest) = (geometry.point(10, 20), geometry.point(30, 40))
  var hand = Hand()
  hand.grab(finger, :arm(0), start: first)
  hand.grab(thumb, :arm(0), start: first)
  hand.grab(finger, each(Target.arm(0), Target.head), start: latest)
  expect hand.start_of(finger) == latest and hand.start_of(thumb) == first
  hand.release(finger, finishes_press: true)
  hand.cancel(thumb)
  expect hand.start_of(finger) is none and hand.start_of(thumb) is none
}

type Finger = Int where 1 <= it <= 3

type Gesture =
  | grab(Finger, Target)
  | drag(Finger, Force)
  | lift(Finger, finishes_press: Bool)
  | cancel(Finger)
  | wait(u8)

test "however three fingers fiddle, only those still down push 0.4 s later" (gestures: [Gesture]) {
  var hand = Hand(), down = Map<Int, (Target, Int)>()
  for gesture in gestures {
    match gesture {
      :grab(id, target) => {
        hand.grab(:pointer(id), target)
        if down.get(id)?.0 != target { down[id] = (target, 0) }
      }
      :drag(id, force) => {
        hand.drag(:pointer(id), force)
        if edit down.get(id) is some(held) { held.1 = force }
      }
      :lift(id, finishes_press) => {
        hand.release(:pointer(id), finishes_press: finishes_press)
        _ = down.swap_remove(id)
      }
      :cancel(id) => {
        hand.cancel(:pointer(id))
        _ = down.swap_remove(id)
      }
      :wait(ticks) => for _ in 0..ticks { _ = hand.tick() }
    }
  }

  for index, push in after(edit hand, 41) {
    var hardest = 0
    for _, (target, drag) in down {
      if target == :head or target == :arm(index) { hardest = max(hardest, 480 + drag) }
    }

    expect push == min(hardest, 1000)
  }

  // They've all kept still since then, so none pushes for a tick longer than it's down.
  for id, _ in down { hand.release(:pointer(id), finishes_press: id == 1) }
  expect hand.tick() == cloak.no_pushes
}

test "a long drag that's let go on the move turns every arm, whatever its speed" {
  (index, ticks) = (each(0..arm_count), each(1, 5, 20, 50, 100, 200))
  var hand = Hand(), cloak = Cloak()
  hand.grab(finger, :arm(index))
  for tick in 1..=ticks {
    hand.drag(finger, 530 * tick / ticks)
    _ = cloak.tick(hand.tick())
  }

  hand.release(finger)
  for _ in 0..40 { _ = cloak.tick(hand.tick()) }
  expect cloak.flipped_count() == 8
}

test "a key flips its arm however soon it's let go" {
  (index, ticks_down) = (each(0..arm_count), each(0..25))
  var hand = Hand(), cloak = Cloak()
  hand.grab(:key("Digit1"), :arm(index))
  for tick in 0..30 {
    if tick == ticks_down { hand.release(:key("Digit1"), finishes_press: true) }
    _ = cloak.tick(hand.tick())
  }

  expect cloak.arms[index].is_flipped() and cloak.flipped_count() == 1
}

test "Shift hardens only a key that's down, and leaves nothing behind" {
  var hand = Hand()
  hand.grab(:key("Digit1"), :arm(0))
  hand.grab(finger, :arm(1))
  hand.is_shift_down = true
  hand.grab(:key("Digit3"), :arm(2))
  expect hand.tick() == [1000, 24, 1000, 0, 0, 0, 0, 0]
  hand.release(:key("Digit3"), finishes_press: true)
  expect hand.tick() == [1000, 48, 48, 0, 0, 0, 0, 0]
  expect after(edit hand, 50) == [1000, 480, 0, 0, 0, 0, 0, 0]
  hand.is_shift_down = false
  expect hand.tick() == [480, 480, 0, 0, 0, 0, 0, 0]
  hand.release(:key("Digit1"), finishes_press: true)
  expect hand.tick() == [0, 480, 0, 0, 0, 0, 0, 0]
}

type Typing = down(ArmIndex) | up(ArmIndex) | shift(Bool) | wait(u8)

test "however keys and Shift come and go, only keys still down push 0.2 s later" (steps: [Typing]) {
  var hand = Hand(), is_down = [false; arm_count]
  for step in steps {
    match step {
      :down(index) => {
        hand.grab(:key("Digit{index + 1}"), :arm(index))
        is_down[index] = true
      }
      :up(index) => {
        hand.release(:key("Digit{index + 1}"), finishes_press: true)
        is_down[index] = false
      }
      :shift(is_shift_down) => hand.is_shift_down = is_shift_down
      :wait(ticks) => for _ in 0..ticks { _ = hand.tick() }
    }
  }

  force = if hand.is_shift_down { 1000 } else { 480 }
  for index, push in after(edit hand, 21) {
    expect push == if is_down[index] { force } else { 0 }
  }

  hand.release_keys()
  expect hand.tick() == cloak.no_pushes
}

test "Shift and any one key turn every arm" {
  var hand = Hand { is_shift_down: true }, cloak = Cloak()
  hand.grab(:key("Space"), :arm(each(0..arm_count)))
  for _ in 0..40 { _ = cloak.tick(hand.tick()) }
  expect cloak.flipped_count() == 8
}
