const finger = Source.pointer(1)
const thumb = Source.pointer(2)

fn after(edit hand: Hand, ticks: Int) -> Pushes {
  for _ in 1..ticks { _ = hand.tick() }
  hand.tick()
}

test "a press builds up on its own arm, and stops when it's let go" {
  var hand = Hand()
  hand.grab(finger, :arm(2))
  expect after(edit hand, 5) == [0, 0, 120, 0, 0, 0, 0, 0]
  expect after(edit hand, 100) == [0, 0, 480, 0, 0, 0, 0, 0]
  hand.release(finger)
  expect hand.tick() == cloak.no_pushes
}

test "a push on the head bears on every arm" {
  var hand = Hand()
  hand.grab(finger, :head)
  expect after(edit hand, 20) == [480; 8]
}

test "a drag pushes harder, and follows through unless it's canceled" {
  var hand = Hand()
  hand.grab(finger, :arm(0))
  hand.grab(thumb, :arm(1))
  hand.drag(finger, 900)
  hand.drag(thumb, 100)
  expect after(edit hand, 20) == [1000, 580, 0, 0, 0, 0, 0, 0]
  hand.release(finger)
  hand.cancel(thumb)
  expect hand.tick() == [1000, 0, 0, 0, 0, 0, 0, 0]
  expect after(edit hand, 39)[0] == 1000
  expect hand.tick() == cloak.no_pushes
}

test "a tapped key finishes its press" {
  var hand = Hand()
  hand.grab(:key("Digit1"), :arm(0))
  hand.release(:key("Digit1"), finishes_press: true)
  expect after(edit hand, 20)[0] == 480
  expect hand.tick() == cloak.no_pushes
}

test "grabbing twice leaves one grip, which one release ends" {
  var hand = Hand()
  hand.grab(finger, :arm(0))
  _ = hand.tick()
  hand.grab(finger, :arm(0))
  expect hand.tick()[0] == 48
  hand.grab(finger, :arm(1))
  expect hand.tick() == [0, 24, 0, 0, 0, 0, 0, 0]
  hand.release(finger)
  expect hand.tick() == cloak.no_pushes
}
