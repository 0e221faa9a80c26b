test "a flash stays on the screen for half a second, and is counted once" {
  var toy = Toy()
  for _ in 0..50 { _ = toy.tick([480, 0, 0, 0, 0, 0, 0, 0]) }
  expect toy.flares.size == 1
  _ = toy.tick(cloak.no_pushes)
  expect toy.flares.is_empty() and toy.flash_count == 1
}

fn push_and_wait(edit toy: Toy, pushes: Pushes) {
  _ = toy.tick(pushes)
  for _ in 0..500 { _ = toy.tick(cloak.no_pushes) }
}

test "snaps that come together make one pop, and a later snap starts another" {
  var toy = Toy()
  push_and_wait(edit toy, [480; 8])
  expect toy.pop is Pop { snaps: 8, stored: 1600, released: 1440, .. }
  expect toy.pop.meters.is_near(-toy.swim.position.y * 0.15, 0.000001)
  push_and_wait(edit toy, [480, 0, 0, 0, 0, 0, 0, 0])
  expect toy.pop is Pop { snaps: 1, stored: 200, released: 180, .. }
}

test "the pop figure has all the snaps and all the distance since the squid was last at rest" (
  moves: [(Pushes, u8, u8)],
) {
  var toy = Toy(), snaps = List<Flash>(), meters = 0.0
  for (pushes, held, rested) in moves {
    for tick in 0..Int(held) + rested {
      before = toy.swim
      new_snaps =
        toy.tick(if tick < held { pushes } else { cloak.no_pushes }).filter(it => it.is_snap)
      if before.energy == 0 and not new_snaps.is_empty() { (snaps, meters) = ([], 0.0) }
      snaps.extend(new_snaps)
      meters += (toy.swim.position - before.position).length() * 0.15
      expect toy.pop.released == snaps.sum(it => it.released)
      expect toy.pop.stored == snaps.sum(it => it.stored)
      expect toy.pop.meters.is_near(meters, 0.000001)
    }
  }
}
