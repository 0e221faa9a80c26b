import ./cloak { Pushes }
import ./swim { Swim }

test "whatever is done to the squid, an animal is named for as long as it stays" (
  moves: [(Pushes, u8)],
  can_drag: Bool,
) {
  var body = Swim(), other = Stranger(), squid = Toy()
  for index in 0..arm_count { body.kick(index, 900) }
  while not other.tick(body) { body.tick() }
  for (pushes, ticks) in moves + [(cloak.no_pushes, u8(255))] {
    for _ in 0..ticks {
      _ = squid.tick(pushes)
      _ = other.tick(body)
      expect hint(squid, other, can_drag).starts_with("An alarm jelly!") == (other.phase != :hiding)
    }
  }
}
