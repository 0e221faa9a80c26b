import ./cloak { Pushes }
import ./rubber { Rubber }
import ./swim { Swim }

test "whatever is done to the squid, an animal is named for as long as it stays" (
  moves: [(Pushes, u8)],
  can_drag: Bool,
) {
  var body = Swim(), animal = Animal(), squid = Toy()
  for index in 0..arm_count { body.kick(index, 900) }
  while not animal.tick(body) { body.tick() }
  for (pushes, ticks) in moves + [(cloak.no_pushes, u8(255))] {
    for _ in 0..ticks {
      _ = squid.tick(pushes)
      _ = animal.tick(body)
      expect hint(squid, animal, can_drag).starts_with("An alarm jelly!")
        == (animal.phase != :hiding)
    }
  }
}

test "the gauges and the hint are full just when the rubber in use is" {
  (rubber, first_percent, ticks) =
    each((Rubber.classic, 37, 300), (Rubber.quick, 50, 100), (Rubber.tough, 37, 400))
  var squid = Toy(rubber: rubber)
  _ = squid.tick([480; 8])
  expect gauge_percent(squid, 0) == first_percent
  for _ in 1..ticks { _ = squid.tick([480; 8]) }
  expect gauge_percent(squid, 0) == 99 and hint(squid, Animal(), false).starts_with("Inside out!")
  _ = squid.tick([480; 8])
  expect gauge_percent(squid, 0) == 100 and hint(squid, Animal(), false).ends_with("Let go!")
}

test "a push fills less of a normal arm's gauge in Tough" {
  (rubber, percent) = each((Rubber.classic, 75), (Rubber.tough, 68))
  var squid = Toy(rubber: rubber)
  _ = squid.tick([300; 8])
  expect gauge_percent(squid, 0) == percent
}
